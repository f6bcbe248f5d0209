# Notes

## Open questions about the spec

There are none.

## Rules that always hold

README.md says what a standing, a recheck, an open lesson and a frozen list are.

### Who may see and do what

| | May see | May do |
|-|-|-|
| Training manager | Everything | Set up topics, crews, workers and accounts. Remove a worker. Draw names, record results and sign off a check. Start and rename seasons |
| Crew leader | The topics, and the workers, lessons and results of the crews that they lead now. If they're on the roster, their own status too | Start a lesson, tick who attended, and declare the crew ready, for those crews |
| Worker | Their own status and results | Nothing but change their password |
| Anyone else | The sign-in form | Nothing. Every account is by invitation |

### The roster

1. An all-digit staff number never gets a second record by losing or gaining leading zeros.
2. Nobody is removed who is on a frozen list, in any season, whether or not they were called. So nobody with a standing is.
3. A removal happens whole or not at all, and changes nobody else's status.

### Teaching and checking

4. A leader ticks only the crew's own workers, and nobody who is already cleared on the topic.
5. Nobody checks a lesson that they started, ticked or unticked anyone in, or have ever declared ready. Nor does anyone whose account has belonged to someone on its list at any time since that worker was first ticked.

### The draw

6. Names are drawn only for a crew that its leader has declared ready, and only from those who attended.
7. A draw has its topic's sample size and limit, calls every attendee who is owed a recheck, and calls nobody twice.
8. The attendance list freezes at the draw, and nobody can draw again. The names, the limit and the checklist stay as they were drawn, and not even a new season deletes the lesson.
9. Nobody gets round a draw with another lesson. A crew has one open lesson on a topic at a time, and so does a worker, even one who changes crew.

### Results and clearing

10. Only someone who was called gets a result, and a check that has been signed off never changes.
11. A crew is cleared only when everyone who was called has a result, and the failures among those drawn at random are within the limit. It's sent back to be taught again only when those failures are over the limit.
12. A worker is cleared only by attending a lesson whose crew was cleared, which clears every attendee who has no failure, or by passing in a check that has only rechecks. So neither a new season nor coming back clears anyone.
13. Anyone who failed stays uncleared until they pass in person, whatever their crew does, and even if they leave and come back or a new season starts.
14. Whether a recheck is passed or failed never changes anyone else's standing.

### Seasons

15. There's always one current season. A start happens whole or not at all, and can't be undone.
16. A worker's standing changes only when a lesson that they attended is signed off, or when their clearance lapses. It lapses only when a manager starts a season that doesn't keep its topic, and nothing else takes a clearance away. Only a lesson started since then can clear that worker again.

## Other rules

### Topics and crews

- Each topic says how many people are drawn and how many may fail, which has to be fewer. It's for one department, or for every crew.
- No crew needs a retired topic, and it leaves the failure report, but a lesson that's open can be finished.
- Crews' names, seasons' names and topics' titles are each unique, whatever their case.

### The roster

- Staff numbers are compared whatever their case, and one is free again once its holder's has been changed, or they've been removed. "Edit worker" can change how the holder's is spelled. Workers who were saved with no digit, or under several spellings of one number, can be edited or removed like anyone else, but can't be given another spelling of a number that they share.
- A pasted list has up to 200 workers, and is added whole or not at all. Its columns are the staff number, the name and perhaps an email address, which works like inviting them. A row is refused by its line number if either of the first two is blank, its number has no digit, its name has an @, or its number is that of someone who is in a crew. If it's the first row that has no digit, the refusal also says to leave out any heading. The manager is told how many were added and how many came back.
- A pasted row with the number of someone who has left brings them back into that crew, with their whole record and its spellings. Its name has to match the saved one, ignoring case, or it's refused with the saved name. If several workers share the number and the row spells none of them exactly, the refusal names them all.
- A worker's standings follow them from crew to crew, and are kept if they leave. Moving, leaving or being removed takes them off any list that isn't frozen. A list that's ready stays so unless that empties it, and moving them back doesn't restore their tick.
- A worker is fully cleared when their crew needs at least one topic, and they're cleared on each.
- A manager can remove a worker who is in a crew or has left. She's asked first, by their name and staff number, and told that it can't be undone. If their name, number or crew has changed by the time she confirms, she has to look again. She's then returned to Workers and told who was removed, or else is told why not. A removed worker is gone from every count, and a link to them says that there's no such worker.

### Accounts

- A worker needs no account to be trained. One who has left still sees their own status, until a manager disables their account.
- Inviting a worker at a second address takes their status away from the first. An address whose account is disabled is refused until that's enabled.
- While a manager is ticked for an open lesson, only a colleague can remove her entry on the roster or give it another address.
- An account takes a worker's name when it's given to them, unless it's a leader's or a manager's. Correcting a name on the roster corrects their account's too.
- A leader who is disabled or given another role, even by a new invitation, stops leading their crews.

### Lessons and checks

- Until the draw, a leader can reopen the list or discard the lesson.
- Someone who missed a lesson, or joined later, isn't cleared with the crew. The leader teaches them in a further lesson, which has its own draw.
- A leader may be a trainee in their own crew. They tick themselves, and see their own result before the sign-off. No other worker is told theirs before then.
- A manager may be a trainee too. Under rule 5, unticking a worker and ticking them again lets nobody off. A worker who has come off the list bars nobody, even a manager whom a move has taken off it, and a manager who moves someone off it hasn't unticked them.
- The names are drawn when the manager asks, and not when the crew is declared ready, so that nobody can coach just those who were drawn.
- Nobody takes the place of a drawn worker who can't be found, or has left the hotel. The manager records "Didn't come", which is a failure.
- The limit is lowered if all of those drawn at random could otherwise fail. The check's screen shows which failures count toward it.
- A crew can be sent back as soon as it's over the limit, without checking the rest. That clears nobody, but someone who passed a recheck no longer has a failure.
- Earlier releases counted rechecks toward the limit. A check that they signed off is shown and reported with the verdict that it was given, even if it had only rechecks. One that they had only drawn goes by today's rules.

### The overview

- The board and the lists of tasks go by this season's lessons and today's clearances.
- A crew is "Teach again" while its latest lesson on the topic is one that was sent back, and anyone in it is uncleared. If an earlier lesson this season was sent back, it's "Teach again" for as long as anyone who is in it now shows as "Needs lesson", even someone who has moved in since. That goes for the board, "Lessons to teach again" and the leader's task. The board and the task open the latest lesson that was sent back, which offers "Teach it again". An open lesson shows in its place.
- After "Rechecks done", a crew that isn't "Teach again" is shown as cleared if everyone is, and otherwise with how many are left to catch up.
- A crew with no workers is left off the board. If there are topics, even retired ones, and crews, but every crew is empty, the manager's overview says so and links to Crews. It lists any check that's waiting even then.

### The failure report

- The report opens on the current season, offers each earlier one, and counts one season alone. It lists each topic that had a check signed off then, even one of rechecks alone.
- A topic "keeps failing" once two or more of its signed-off checks in a season, and at least a quarter of them, have sent a crew back with a failure: someone who counted toward the limit was tested and failed. That includes a recheck only in a check that was signed off while rechecks still counted. One that absences alone sent back is among the checks that the quarter is taken of, and among "Checks sent back". "Rechecks done" isn't one of those checks, but its results and missed points count in the report's other figures.
- "Workers who failed" counts each worker who was tested on the topic that season once, and as having failed if they failed at all, even if they passed later. "Didn't come" is counted apart, and it and the missed points count each time. "Most often missed" shows up to four points, and each one's bar is its share of the failed results.
- The report puts flagged topics first, and then goes by the share of checks sent back, and then by the share of workers who failed.

### Seasons

- Records from before there were seasons belong to "First season". A manager can rename any season, with up to 100 characters. The overview names the current one, and each lesson shows its own.
- To start a season, a manager names it, ticks the topics whose clearances are kept, and says whether all workers stay in their crews or are marked as having left. She's first shown how many clearances will lapse, failures stay, lessons be discarded and workers leave. If any of those figures has changed by the time she confirms, she's asked to look again.
- A start that's refused for checks that haven't been signed off names their crews and topics.
- A clearance lapses even on a retired topic, or for someone who has left. It then shows as "Due again", with the date when it was earned, and that worker is ticked and drawn like a newcomer.
- Lesson numbers carry on from season to season, and an old lesson shows whom it cleared.
