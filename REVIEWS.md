# Reviews

## 2027-01-09, after "Remove a worker from the roster"

**No bug was found.**

### What was tried

- On the built server, 12,000 random steps against a separately written model: pasting, moving, removing, teaching, drawing, signing off, retiring, new seasons and restarts. What was accepted or refused, the statuses and the figures all matched.
- 6,000 workers with accounts, in 100 crews with 20 topics, and one crew of 1,500. Every invitation was mailed, each list and report came in under 0.2 s, and a season started in 1.1 s.
- Data saved by two earlier builds, with checks in progress and a heading saved as a worker. It was upgraded, and then had removals and a new season.
- About 30 odd pasted lists, an expired invitation, calls from a stranger, a worker and a leader, managers who demote each other at once, and restarts with another ADMIN_EMAIL.
- In Chromium, at phone and desktop widths: double clicks, a slow network, a colleague's change under an open form, a reload while typing, Back after signing out, and Arabic text. In scenes: ticks that arrive late, and checklists with no points or one.

### For the owner to decide

These are gaps that README.md or NOTES.md names. Each was tried, and the likeliest to hurt comes first.

1. **A failure is left behind when a staff number loses its zeros.** "0412, Ali" fails Fire and leaves. Pasting "412, Ali", as a spreadsheet may write it, adds a second Ali who is "Not taught" and is owed no recheck. The only sign is that nobody "came back". Changing a failed worker's number and pasting the old one does the same. Should numbers that differ only in leading zeros match, or bring a warning?
2. **A mistaken entry can't be removed once it has been on a drawn list** (the open question in NOTES.md). A leader who ticks everyone includes a hire who never arrived. If he isn't called, he's cleared with the crew, and his removal is refused for good. If the manager instead corrects the name to that of Hasan, who really has the number, Hasan is "Cleared" with no lesson and no warning.
3. **Such an entry keeps its email address too.** If its invitation was accepted, pasting that person under the right number with the same address is refused, even after the entry is marked as having left. The only way to free the address is to invite the old entry at some other one.
4. **Removal lets a manager check herself with one account.** Noor is on the roster and is ticked for a lesson, so she can't check it or remove her entry. But she can mark herself as having left, remove the entry, and paste "9, Noor" again with no address. Once the leader ticks her again in that same lesson, she draws, passes herself, signs off and links her address. A manager who is on the roster under a second address can check herself too.
5. **An emptied catch-up lesson keeps a crew from showing as cleared.** This is the ticket's case 2, but with a lesson already started for the one who is left. After his removal, everyone in the crew is cleared, and the board says "Being taught" until the leader discards the lesson. The manager can't.
6. **"Workers who failed" counts results, and not people.** One worker who fails a check and two rechecks is reported as "3 of 3", in a hotel with nobody else.

## 2027-01-09, a second review of the same code

**One bug was found.** It takes a large hotel and several seasons to show.

### Bug: once enough seasons have built up, the failure report won't open and no season can start

**Input.** On the built server, with its default settings, each season goes like this:

1. Paste 3,000 new workers into 150 crews of 20. Every crew needs 20 topics, each of which draws 3, lets 1 fail, and has a checklist of 8 points (about 450 characters).
2. Teach, draw, record and sign off every topic for every crew. Half have a failure and get a second lesson, which makes 4,500 lessons.
3. Open Failures. Then start the next season, keeping no topic and marking everyone as having left.

**The right answer.** The report opens and the season starts, as they did the season before, since this one is no larger. NOTES.md says that the report "counts one season alone", and none of its reasons for refusing a start applies. README.md gives no such limit.

**What it did.** Eight seasons worked. At the end of the ninth (40,500 lessons in all), Failures showed only "Something went wrong.", and so did "Continue" in "Start a new season". The server answered 507, "this needs more than a request's memory limit of 268435456 bytes". That happened on every try, after a restart too, and the first season's report failed as well. Nothing was lost and the overview still worked, but the manager has no way out, since she can't delete old lessons or their workers.

- **With checklists near the longest allowed** (1,939 characters, in Arabic), both failed at the end of the **fourth** season, with 18,000 lessons.
- **With few lessons and many workers, the start fails after she confirms.** Take 6,000 new workers a season, in 60 crews, with 20 topics and everyone passing. The seventh start (840,000 standings in all) showed its figures, and was then refused with 413 and "nothing was saved, so ask for less at once". Keeping every topic and every worker, retiring the topics and restarting didn't help. In other runs, starts began to fail on some tries from about 600,000 standings.
- **For scale,** 2,000 new workers a season in 20 crews with 12 topics, as many as test/season.mjs has, got its first refusal at the 26th start.

### What else was tried

- 1,000 real draws of 3 from 5, in which each of the ten groups came up 86 to 115 times.
- A mail relay that was slow, down, or refused or deferred some addresses, with the server killed while sending. Every invitation that the relay would take arrived. Those in flight at the kill came twice, and only the second link worked. Invitations were also withdrawn, disabled and replaced while they waited.
- A data file that was cut short, corrupted, missing or reached through a link, and a second server on the same folder. Each time, it had its data, warned in its log, waited or refused to start.
- In Chromium: plain HTTP on a local network, eight tabs, a device shared by a manager and a worker, a session that ends under a dialog, a 70-second outage, ticks made offline or just before a reload, forms saved before they had loaded, and two managers in one failure's dialog.
- The tables' search, filters, sorting and pages, with Arabic and Urdu names, and with columns that change while they're open. About 25 odd email addresses, and 14 odd checklist points.

### For the owner to decide

These add to the six above. The first two follow NOTES.md, and each was tried.

1. **One recheck takes a crew that was sent back off the leader's tasks.** Tower is sent back on Fire. Its leader then teaches just one of those who failed, and he fails again. Nobody is cleared, but the board changes from "Teach again" to "5 to catch up", and the crew leaves her tasks and "Lessons to teach again".
2. **Absences alone can flag a topic.** With the default of no failures allowed, two checks that each have one "Didn't come" and two passes send both crews back. The report then says "Keeps failing", with 0 of 4 workers failed.
3. **A staff number in Arabic digits gets a misleading refusal.** Pasting "٤٠٢١، سارة" says "A staff number needs at least one digit. Leave out any heading." Should those digits be accepted, as the Arabic comma is, and as they are in the search on Workers?
4. **Nobody is told of an invitation that the relay refused.** The worker's account still shows as invited, and only the server's log says that the mail was given up.
