# Notes

## Open questions about the spec
None.

## Rules that must always hold
1. The carpenter goes only by the readings he has seen. He never peeks at the true slope or the marbles.
2. He corrects late, and raises the end that the bubble was away from.
3. Every surprise makes him more cautious, and nothing else does. He forgets only the ticks that I take back.
4. The screws go in after exactly the number of centered ticks in a row that the screen shows, and then the shelf never moves again.
5. Marbles obey the true slope, whatever the bubble says.
6. A marble is potted once: it stays in its cup, and is scored once.
7. Every job can be won outright, and every job ends if I stop swimming.
8. No marble at rest hides another at rest, and none is drawn over a knothole, past an end of the shelf, outside the room or on a cup's name.
9. Where a marble is drawn never changes how it rolls, where it lands or what it scores.
10. A marble, its `▾`, the cups of its kind and its symbol in the legend have the same color, and no other kind has it.
11. A replay is the game that was played, tick for tick and to the same score, whatever the pauses, without the ticks that I took back, and also after quitting and coming back.
12. Only a game that I played from its first tick counts. Watching and practice never change a best or the book.
13. Saving never lowers any job's points or stars in the book, and a save that fails or is cut short leaves the old book whole.
14. After `u`, the job is exactly as it was at the moment that it went back to, and the same strokes from there give the same game.
15. However I leave or quit, a game of my own whose screws are in counts in the book, or I'm told "Not saved".
16. In play and in a pause, each kind that will land somewhere has a `▾` there, unless a marble is in front of it.

## Other rules
- The shelf starts level, and a job's clock starts at the first stroke, or at the pause key.
- The shelf turns about its middle, and its brackets stop it at 15° either way.
- Only the last key in a tick makes a stroke. A stroke without enough breath does nothing, and nor does one after the screws.
- He expects his own adjustments to bring the bubble back, so a bubble that holds still against them can surprise him. After a surprise, he expects the reading that caused it.
- A surprise lengthens his count, but never during one, since a centered reading never surprises him.
- A cell of the vial holds some 33 readings, so a bubble in the cell just beyond either end of `═══` may or may not surprise him.
- His late corrections go on into the start of a count.
- Caution never wears off during a job, though `u` can take back a surprise, and has no limit. However cautious he is, he still corrects a bubble that's off center.
- "Rolls past" is the slope that starts a marble. One that's doing a column a second or more rolls on over gentler slopes. A slower one stops at once, unless it's going down a slope that would start it.
- Marbles pass one another on the shelf, and bounce off the room's walls. One that misses every cup, or stays on the shelf, scores nothing.
- Marbles that are still rolling when the screws go in run on down the fixed shelf, and are scored once they stop.
- A marble is at rest if it's on the floor, or on the shelf with no speed. Of those at rest in one column of the shelf, or of the floor, the one that started furthest left is drawn there. The others, in the same order, are each drawn in the nearest free column. A tie goes to the one nearer the middle of the room, and then to the left one.
- A column is free if no marble is at rest in it or has been moved to it. On the shelf it needs wood, which the marble sits on. On the floor it's inside the room, and not under a cup's mouth.
- A moving marble is drawn in its true column. While it shares a cell with another, the one that started further right is seen.
- The `▾` in one column are stacked upward from just above the cups, with no gaps: steel lowest, then glass, then clay. Marbles of one kind share one.
- Holding → may win the first job, which is there to teach the game.
- All six jobs are open from the start. Each keeps its game with the most points and its game with the most stars, in the record book.
- Every scored game of my own is followed by a save, even one that's worth 0 or beats nothing.
- Once the screws are in on my own game, paused or not, `m`, Esc, `r`, `q`, Ctrl-C, closing the window and a signal such as SIGTERM first score and save it, without showing the score. A game that's left before its screws isn't kept.
- If that save fails after `r`, the new try says "Not saved" on the floor, since there was no score to say it.
- The only other save is one more try as the program ends, if the latest save failed, even if that was the save of the game just left.
- If that last try fails too, the program puts the screen back and says "Not saved" on standard error, with the book's name if it has one, and why. `q` then exits with 1. Ctrl-C exits with 130, and a signal ends it by that signal, whether or not it saved.
- After a signal, the program has 15 seconds to save and to put the screen back.
- A save writes all of my bests, so it brings back those that were deleted from the file meanwhile. One that fails takes in nothing from the file.
- A save waits 5 seconds for another window that's stuck in its own, and then it's "Not saved".
- The book's folder isn't made: if it's missing, the book is empty and saving fails.
- If the disk fails just after the new book has taken the old one's place, the file is the whole new book, though the screen says "Not saved".
- A line of the book may end in CR LF, and a line of spaces or tabs is blank. Any other stray character makes a line bad.
- Blank lines count toward a bad line's number, and the last line needs no newline.
- While I'm watching, each stroke has its own arrow for 8 ticks, even a stroke without breath. Practice has no arrows.
- A pause hides no marble and no `▾`, nor the hint, the mark or the keys. Its message is on the floor.
- A pause or `u` drops a stroke whose tick hasn't come, so it isn't recorded. If that stroke took over, it's still practice.
- After the screws, a swimming key ends a pause in a replay or a lesson, as in play, and does nothing else.
- `v` at a practice's score replays all of it: the strokes that I watched, and then mine.
- `v` at a lesson's score is marked "Replay", as at any score. `r` there keeps "Lesson".
- `u` takes no marble out of its cup, even the wrong cup, and no screws out of the shelf. It brings back a marble that's falling or on the floor. Between the screws and the score, it takes back only ticks since the screws.
- Esc with another key within 50 ms is Alt and that key, and does nothing.
- A terminal that's too small pauses the job. The keys to undo, retry, move on and leave still work.
- If a running job's next tick comes over a quarter of a second late, for whatever reason, the job pauses instead, as with `p`. That goes for watching and practice, and for coming back from Ctrl-Z. Time in a pause, in the menu, at a score or in an undo isn't lateness.
- A tick is due a twentieth of a second after the one before, or after the job begins to run. That's by the time of day, so a computer that has slept pauses the job, and so does a clock that's put forward.
- Keys that were typed while a tick was too late act on the paused job, so a stroke or `p` sets it going again.
