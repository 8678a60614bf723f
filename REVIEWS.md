# Reviews

## 2027-01-08, after `u` was added
No bug found.

### Tried
- 120 random games through the screen and keys, 20 in each job, with 722 presses of `u`. Each press gave exactly an earlier moment. Each game ended once the swimming stopped, and replayed tick for tick, and the book then read back the same.
- The built program on a terminal: `u` twice, just before and after a stroke, in practice, in a paused replay and at a score. Also pasted text, odd keys, sizes from 1 by 1 to 300 by 90, Ctrl-Z, Ctrl-C and no terminal.
- Books that were empty, cut short, private, in CR LF with a line twice, behind a link or a dangling one, in a missing folder, and spoiled or deleted during play. A book of 200 hour-long games opened in about a second.
- Six windows that finished at about the same time: all six games were kept. A window that was stopped during its save, and then killed: the other said "Not saved", the book stayed whole, and the next save worked.

### For the owner to decide
Each of these was seen. The first three are as NOTES.md or README.md says.
1. **Should `u` take back a marble in the wrong cup?** In job 2, press → on ticks 1 to 100. A steel marble lands in the clay cup, and `u` stays at tick 100. The screen says "Waiting for you", and not why nothing went back. Only starting over mends that slip, which is what the ticket wanted to avoid. This is the open question in NOTES.md.
2. **Should quitting try a failed save again?** Start with `--book later/b` and no such folder, and finish a game: "Not saved". Make the folder, and press `q`. The program exits with 0, and the game is lost. Only finishing another game would have saved it.
3. **Should a pause's message cover a falling marble?** Pause job 3's lesson after tick 120, and the glass marble is hidden behind the message until the pause ends. A marble is hidden in job 5's lesson too, at tick 244, and in job 6's at 84 and 147. Only the picture is affected.
