# Reviews

## 2027-01-08, after `u` was added
No bug found.

### Tried
- 120 random games through the screen and keys, 20 in each job, with 722 presses of `u`. Each press gave exactly an earlier moment. Each game ended once the swimming stopped, and replayed tick for tick, and the book then read back the same.
- The built program on a terminal: `u` twice, just before and after a stroke, in practice, in a paused replay and at a score. Also pasted text, odd keys, sizes from 1 by 1 to 300 by 90, Ctrl-Z, Ctrl-C and no terminal.
- Books that were empty, cut short, private, in CR LF with a line twice, behind a link or a dangling one, in a missing folder, and spoiled or deleted during play. A book of 200 hour-long games opened in about a second.
- Six windows that finished at about the same time: all six games were kept. A window that was stopped during its save, and then killed: the other said "Not saved", the book stayed whole, and the next save worked.

### For the owner to decide
Each of these was seen. The first three are as NOTES.md or README.md says.
1. **Should `u` take back a marble in the wrong cup?** In job 2, press → on ticks 1 to 100. A steel marble lands in the clay cup, and `u` stays at tick 100. The screen says "Waiting for you", and not why nothing went back. Only starting over mends that slip, which is what the ticket wanted to avoid. This is the open question in NOTES.md.
2. **Should quitting try a failed save again?** Start with `--book later/b` and no such folder, and finish a game: "Not saved". Make the folder, and press `q`. The program exits with 0, and the game is lost. Only finishing another game would have saved it.
3. **Should a pause's message cover a falling marble?** Pause job 3's lesson after tick 120, and the glass marble is hidden behind the message until the pause ends. A marble is hidden in job 5's lesson too, at tick 244, and in job 6's at 84 and 147. Only the picture is affected.

## 2027-01-08, a second look, where the first didn't
No bug found.

### Tried
- That a job ends: 30,000 steered games, with slopes up to 11.7° and up to 423 surprises. Once the swimming stopped, each was scored within its count and 34 seconds more.
- Holding one arrow, or tapping it every 2 to 30 ticks, in each job. That won three stars only in job 1.
- The picture, at every tick of 1,440 games of up to 30 taps. `═══` was always there, and never fewer marbles than were at rest. Each landing place had a `▾` or a marble in front of it, and stayed put while the slope did.
- 33 ways to start the built program. HOME was unset, empty, a link, a file or not UTF-8, or its book was a link out of it. `--book` was a folder, a pipe, a hard link, `-`, empty or 255 bytes long. Also other values of TERM, and NO_COLOR. Each saved its game, said "Not saved", or was refused with a reason.
- Enter to skip to the score, with `q`, Ctrl-C, Enter, `r` or `v` at once behind it. The game was saved each time.
- The real clock: 278 ticks took 13.9 seconds at 25 to nearly 1,000 keys a second, and no ticks were made up after SIGSTOP. SIGHUP, SIGINT and SIGTERM put the screen back, and closing the window ended the program.

### For the owner to decide
Each of these was seen in the built program. The three above are still open.
1. **Should a job pause when the terminal stops taking output?** The clock runs on, but keys wait, even `p`. In job 1, press → on ticks 1 to 4 on a terminal whose output isn't being read, and press `p` after 4 seconds. The screws still go in on tick 195, and the game is scored, so `u` can't mend it. With a stall of 8 seconds, ← on ticks 81, 101 and 121 became one stroke on tick 151. A slow link loses strokes too: holding → draws about 22 KB a second, and at 8 KB a second many ticks got no stroke.
2. **Should one kind's `▾` hide another's?** In job 4, press ← on ticks 1 to 4. From tick 66 to at least 105, the steel and a glass marble are bound for one column. At tick 105 the only `▾` has glass's color, so the rolling steel seems to have none. The ticket that spread out the marbles at rest left `▾` as it was.
3. **Should leaving after the screws keep the game?** In job 5, press ← on ticks 1 and 2, and then `q` or `m` while it says "The screws are in". Nothing is saved, and there's no warning, though the score can no longer change. That's as NOTES.md says.
4. **Should Esc count when another key is right behind it?** In a job, Esc and then →, `d` or `q` about 10 ms later does nothing: both keys are lost. With 100 ms before the →, Esc goes to the menu.
5. **Is a line with only a form feed, or two CRs, blank?** The book takes it as blank, and the next save drops it. NOTES.md allows only spaces and tabs there. No game is lost, so changing that note would do.
