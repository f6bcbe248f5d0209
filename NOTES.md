# Notes

## Open questions about the spec

- **Does "anyone who failed stays uncleared" mean for good?** We took it to mean that no crew's result can clear them. They attend another lesson, are always called to its check, and have to pass in person.
- **What if a drawn worker can't be found?** Nobody takes their place, since that would be a second draw. The manager records "Didn't come", which counts as a failure.
- **Does a second failure by the same worker count against the crew?** Yes. Everyone who is called to a check counts toward its limit.
- **When does the draw happen?** When the manager asks for it, and not when the crew is declared ready, so that nobody can coach just the people who were drawn.

## Rules that always hold

### Who may see and do what

| | May see | May do |
|-|-|-|
| Training manager | Everything | Set up topics, crews, workers and accounts. Draw names, record results and sign off a check |
| Crew leader | The topics, and the workers, lessons and results of the crews that they lead now | Start a lesson, tick who attended, and declare the crew ready, for those crews |
| Worker | Their own status and results | Nothing but change their password |
| Anyone else | The sign-in form | Nothing. Every account is by invitation |

### The draw

1. Names are drawn only for a crew that its leader has declared ready, and only from those who attended.
2. The attendance list freezes at the draw.
3. Nobody can draw again. The names, the limit and the checklist stay as they were drawn, and the lesson can't be deleted.
4. Nobody gets round a draw with another lesson. A crew has one open lesson on a topic at a time, and so does a worker, even one who changes crew.
5. Nobody checks a lesson that they declared ready themselves.

### Clearing

6. A crew is cleared only when every drawn worker has a result, and the failures are within the limit.
7. A crew is sent back to be taught again only when the failures are over the limit.
8. A check that has been signed off never changes.
9. A worker is cleared only by attending a lesson whose crew was cleared.
10. Anyone who failed stays uncleared until they pass in person, whatever their crew does.
