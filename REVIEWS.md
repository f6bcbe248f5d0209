# Reviews

## 2027-01-09, after "Remove a worker from the roster"

**No bug was found.**

### What was tried

- On the built server, 12,000 random steps against a separately written model: pasting, moving, removing, teaching, drawing, signing off, retiring, new seasons and restarts. What was accepted or refused, the statuses and the figures all matched.
- 6,000 workers with accounts, in 100 crews with 20 topics, and one crew of 1,500. Every invitation was mailed, each list and report came in under 0.2 s, and a season started in 1.1 s.
- Data saved by two earlier builds, with checks in progress and a heading saved as a worker. It was upgraded, and then had removals and a new season.
- About 30 odd pasted lists, an expired invitation, calls from a stranger, a worker and a leader, managers who demote each other at once, and restarts with another ADMIN_EMAIL.
- In Chromium, at phone and desktop widths: double clicks, a slow network, a colleague's change under an open form, a reload while typing, Back after signing out, and Arabic text. In scenes: ticks that arrive late, and checklists with no points or one.

### For the owner to decide

These are gaps that README.md or NOTES.md names. Each was tried, and the likeliest to hurt comes first.

1. **A failure is left behind when a staff number loses its zeros.** "0412, Ali" fails Fire and leaves. Pasting "412, Ali", as a spreadsheet may write it, adds a second Ali who is "Not taught" and is owed no recheck. The only sign is that nobody "came back". Changing a failed worker's number and pasting the old one does the same. Should numbers that differ only in leading zeros match, or bring a warning?
2. **A mistaken entry can't be removed once it has been on a drawn list** (the open question in NOTES.md). A leader who ticks everyone includes a hire who never arrived. If he isn't called, he's cleared with the crew, and his removal is refused for good. If the manager instead corrects the name to that of Hasan, who really has the number, Hasan is "Cleared" with no lesson and no warning.
3. **Such an entry keeps its email address too.** If its invitation was accepted, pasting that person under the right number with the same address is refused, even after the entry is marked as having left. The only way to free the address is to invite the old entry at some other one.
4. **Removal lets a manager check herself with one account.** Noor is on the roster and is ticked for a lesson, so she can't check it or remove her entry. But she can mark herself as having left, remove the entry, and paste "9, Noor" again with no address. Once the leader ticks her again in that same lesson, she draws, passes herself, signs off and links her address. A manager who is on the roster under a second address can check herself too.
5. **An emptied catch-up lesson keeps a crew from showing as cleared.** This is the ticket's case 2, but with a lesson already started for the one who is left. After his removal, everyone in the crew is cleared, and the board says "Being taught" until the leader discards the lesson. The manager can't.
6. **"Workers who failed" counts results, and not people.** One worker who fails a check and two rechecks is reported as "3 of 3", in a hotel with nobody else.
