# Notes

## Open questions about the spec

There are none.

## Rules that always hold

### Who may see and do what

| | May see | May do |
|-|-|-|
| Training manager | Everything | Set up topics, crews, workers and accounts. Remove a worker. Draw names, record results and sign off a check. Start and rename seasons |
| Crew leader | The topics, and the workers, lessons and results of the crews that they lead now. If they're on the roster, their own status too | Start a lesson, tick who attended, and declare the crew ready, for those crews |
| Worker | Their own status and results | Nothing but change their password |
| Anyone else | The sign-in form | Nothing. Every account is by invitation |

### The draw

1. A leader ticks only the crew's own workers, and nobody who is already cleared on the topic.
2. Names are drawn only for a crew that its leader has declared ready, and only from those who attended.
3. A draw has its topic's sample size and limit, calls every attendee who is owed a recheck, and calls nobody twice.
4. The attendance list freezes at the draw.
5. Nobody can draw again. The names, the limit and the checklist stay as they were drawn, and the lesson can't be deleted.
6. Nobody gets round a draw with another lesson. A crew has one open lesson on a topic at a time, and so does a worker, even one who changes crew.
7. Nobody checks a lesson that they started, ticked or unticked anyone in, or have ever declared ready. Nor does anyone whose account has belonged to someone on its list at any time since that worker was ticked.

### Clearing

8. Only someone who was called gets a result.
9. A crew is cleared only when everyone who was called has a result, and the failures among those drawn at random are within the limit.
10. A crew is sent back to be taught again only when those failures are over the limit.
11. A check that has been signed off never changes.
12. A worker's standing changes only when a lesson that they attended is signed off, or when a season's start lapses their clearance.
13. A worker is cleared only by attending a lesson whose crew was cleared, which clears every attendee who has no failure, or by passing in a check that has only rechecks.
14. Anyone who failed stays uncleared until they pass in person, whatever their crew does.
15. A cleared worker stays cleared, until a season's start lapses that clearance.
16. Whether a recheck is passed or failed never changes anyone else's standing.

### Seasons

17. There's always one current season. A start happens whole or not at all, and can't be undone.
18. A clearance lapses only when a manager starts a season that doesn't keep its topic. Only a lesson started since then can clear that worker again.
19. Neither a new season nor coming back clears anyone or ends a failure.
20. A new season never undoes a draw, or changes a check that's signed off.

### Removing a worker

21. Only a manager removes a worker, and it happens whole or not at all.
22. Nobody is removed who is on a frozen list, in any season, whether or not they were called. So nobody with a standing is.
23. Removing a worker changes nobody else's status.

### Staff numbers

24. An all-digit staff number never gets a second record by losing or gaining leading zeros.

## Other rules

- Each topic says how many people are drawn and how many may fail, which has to be fewer. It's for one department, or for every crew.
- The names are drawn when the manager asks, and not when the crew is declared ready, so that nobody can coach just those who were drawn.
- Nobody takes the place of a drawn worker who can't be found. The manager records "Didn't come", which is a failure. A drawn worker who leaves the hotel counts against the crew in the same way.
- A result can be corrected until the sign-off. Workers aren't told theirs before then.
- Those who failed before attend another lesson, and are called to its check on top of the random sample. A class that's smaller than the sample is all called. Only those drawn at random count toward the limit, which is lowered if all of them could otherwise fail. The check's screen shows which failures count.
- If every attendee is a recheck, there's no verdict on the crew. The check is signed off once each has a result, and is shown as "Rechecks done". Unless the crew is still "Teach again", the board then shows it as cleared if everyone is, and otherwise how many are left to catch up.
- Once a crew has been sent back on a topic this season, it's "Teach again" for as long as anyone who is in it now shows as "Needs lesson" on that topic, even someone who has moved in since. It's also "Teach again" while its latest lesson is one that was sent back, and anyone is uncleared. That goes for the board, "Lessons to teach again" and the leader's task. The board and the task open the latest lesson that was sent back, which offers "Teach it again". An open lesson shows in its place.
- A check that was signed off while rechecks still counted keeps its verdict, on its own screen, on the board and in the failure report, even if it had only rechecks. One that had only been drawn goes by today's rules.
- A crew can be sent back as soon as it's over the limit, without checking the rest. That clears nobody, but someone who passed a recheck no longer has a failure.
- Someone who missed a lesson, or joined later, isn't cleared with the crew. The leader teaches them in a further lesson, which has its own draw.
- A leader may be a trainee in their own crew. They tick themselves, and see their own result before the sign-off.
- A manager who is also a trainee needs another manager to check the lessons that they attend. Rule 7 goes by a worker's first tick in the lesson, so unticking them and ticking them again lets nobody off. A worker who has come off the list bars nobody, even a manager whom a move has taken off it, and a manager who moves someone off it hasn't unticked them.
- Until the draw, a leader can reopen the list or discard the lesson.
- A worker's standings follow them from crew to crew, and are kept if they leave. Moving or leaving takes them off any list that isn't frozen. A list that's ready stays so unless that empties it, and moving them back doesn't restore their tick. Their account still shows their own status until a manager disables it.
- A worker is fully cleared when their crew needs at least one topic, and they're cleared on each. Editing a topic doesn't unclear anyone, and a clearance doesn't expire by date.
- No crew needs a retired topic, and it leaves the failure report, but a lesson that's open can be finished.
- Topics and crews are never deleted. A crew with no workers is left off the overview's board. If there are topics, even retired ones, and crews, but every crew is empty, the manager's overview says so and links to Crews. It still lists any check that's waiting.
- A manager can remove a worker who is in a crew or has left. She's asked first, by their name and staff number, and told that it can't be undone. If their name, number or crew has changed by the time she confirms, she has to look again. She's then returned to Workers and told who was removed, or else is told why not.
- A removed worker is gone from every list and count, and a link to them says that there's no such worker. A list that's ready stays so unless that empties it. Their account keeps its role, password and name, but is off the roster, and its address can be given to another worker.
- A manager can't remove her own entry on the roster while she's ticked for an open lesson, but a colleague can.
- The failure report opens on the current season, offers each earlier one, and counts one season alone. It lists each topic that had a check signed off then, even one of rechecks alone.
- A topic "keeps failing" once two or more of its signed-off checks in a season, and at least a quarter of them, have sent a crew back with a failure: someone who counted toward the limit was tested and failed. That includes a recheck only in a check that was signed off while rechecks still counted. One that absences alone sent back is still among the checks that the quarter is taken of, and among "Checks sent back". "Rechecks done" isn't one of those checks, but its results and missed points count in the report's other figures.
- "Workers who failed" counts each worker who was tested on the topic that season once, and as having failed if they failed at all, even if they passed later. "Didn't come" is counted apart, and it and the missed points count each time. A missed point's bar is its share of the failed results.
- The report puts flagged topics first, and then goes by the share of checks sent back, and then by the share of workers who failed.
- Staff numbers, crews' names, seasons' names and topics' titles are unique, whatever their case. A staff number is free again once its holder's has been changed, or they've been removed. A pasted row with it then adds a new worker, whatever the name.
- Staff numbers that are all digits, and differ only in leading zeros, are one number, in a pasted list and in "Edit worker". Its holder's spelling can be changed there. Workers who were already saved under several spellings all stay, and can be renamed, moved or given a free number, but not another spelling of the one that they share. A pasted row goes to the one that it spells exactly, and any other spelling is refused, naming them all.
- A new or changed staff number has at least one digit. A worker who was saved with none can still be renamed, moved, marked as having left or removed. A pasted row with no digit brings nobody back, so only "Edit worker" does that for them.
- A pasted list has up to 200 workers, and is added whole or not at all. Its columns are the staff number, the name and perhaps an email address. A row is refused by its line number if either of the first two is blank, its number has no digit, or its name has an @. If it's the first row that has no digit, the refusal also says to leave out any heading.
- A pasted row with the staff number of someone who has left brings them back into that crew, with their whole record. Its name has to match the saved one, ignoring case, and the saved spellings stay. Otherwise it's refused by its line number, with the saved name. An email address on it works like inviting them, and with none their account stays as it is. The number of someone who is in a crew is refused. The manager is told how many were added and how many came back.
- A worker needs no account to be trained. Inviting them at a second address takes their status away from the first. An address whose account is disabled is refused until that's enabled. A manager who is on the roster can't do that to themselves while they're ticked for an open lesson, but a colleague can.
- An account takes a worker's name when it's given to them, unless it's a leader's or a manager's. Correcting a name on the roster corrects their account's too.
- A leader who is disabled or given another role, even by a new invitation, stops leading their crews.
- Records from before there were seasons belong to "First season". A manager can rename any season, with up to 100 characters. The overview names the current one, and each lesson shows its own.
- To start a season, a manager names it, ticks the topics whose clearances are kept, and says whether all workers stay in their crews or are marked as having left. She's first shown how many clearances will lapse, failures stay, lessons be discarded and workers leave. If any of those figures has changed by the time she confirms, she's asked to look again.
- A start lapses every clearance that isn't kept, even on a retired topic or for someone who has left, and keeping the topic later doesn't bring it back. Failures and "Needs lesson" stay. Every lesson that hasn't been drawn is discarded. Topics, crews, leaders and accounts are left as they are.
- A start is refused while any check is drawn but not signed off, and the refusal names their crews and topics. It's also refused from a form that was opened in an earlier season.
- A lapsed clearance shows as "Due again", with the date when it was earned. That worker is ticked and drawn like a newcomer.
- The board and the lists of tasks go by this season's lessons and today's clearances. Lesson numbers carry on from season to season, and an old lesson still shows whom it cleared.
