# Notes

## Open questions
- **Should a pass on the final state alone earn the same credit?** The spec says to judge only the final state when events were missed, so a student who stops the coach escapes a limit such as "make no copies". For now that's a pass, and both the message and the saved attempt say which kind it was.
- **Does a broken limit still count if events are missed later?** For now it does. The coach gives that verdict while it has seen everything, and the verdict ends the attempt.
- **Is a file still "the original" after an editor saves it as a new file?** For now it is, if the coach saw the save. Otherwise `:wq` in Vim would force a reset.

## Rules that must always hold
1. If I reach the goal within the lesson's stated limits I pass, whichever tools and order I chose. Otherwise I don't.
2. A copy never passes for a hard link, or for a move.
3. My editor's temporary files never count as mistakes.
4. When the coach missed events, it judges only what the final state shows.
5. I'm told to reset when something essential is destroyed, and not while it's still in the folder.
6. Starting or resetting a lesson never deletes or changes my files outside the practice folder.
