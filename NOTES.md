# Notes

## Rules that must always hold
1. The carpenter goes only by the readings he has seen. He never peeks at the true slope or the marbles.
2. He corrects late, and raises the end that the bubble was away from.
3. Every surprise makes him more cautious, and nothing else does. He forgets only the ticks that I take back.
4. The screws go in after exactly the number of centered ticks in a row that the screen shows, and then the shelf never moves again.
5. Marbles obey the true slope, whatever the bubble says.
6. A marble is potted once: it stays in its cup, and is scored once.
7. Every job can be won outright, and every job ends if I stop swimming.
8. No marble at rest hides another at rest, and none is drawn over a knothole, past an end of the shelf, outside the room or on a cup's name.
9. Where a marble is drawn never changes how it rolls, where it lands or what it scores.
10. A marble, its `▾`, the cups of its kind and its symbol in the legend have the same color, and no other kind has it.
11. In play and in a pause, each kind that will land somewhere has a `▾` there, unless a marble is in front of it.
12. After `u`, the job is exactly as it was at the moment that it went back to, and the same strokes from there give the same game.
13. A replay is the game that was played, tick for tick and to the same score, whatever the pauses, without the ticks that I took back, and also after quitting and coming back.
14. Only a game that I played from its first tick counts. Watching and practice never change a best or the book.
15. However I leave or quit, a game of my own whose screws are in counts in the book, or I'm told "Not saved".
16. Saving never lowers any job's points or stars in the book, and a save that fails or is cut short leaves the old book whole.

## Other rules
These are the ones that neither SPEC.md nor README.md gives.

### The bubble and the carpenter
- Only the last key in a tick makes a stroke.
- The shelf turns about its middle, and its brackets stop it at 15° either way.
- He expects his own adjustments to bring the bubble back, so a bubble that holds still against them can surprise him. After a surprise, he expects the reading that caused it.
- A cell of the vial holds some 33 readings, so a bubble in the cell just beyond either end of `═══` may or may not surprise him.
- His late corrections go on into the start of a count.
- Caution has no limit. However cautious he is, he still corrects a bubble that's off center.
- Holding → may win the first job, which is there to teach the game.

### The marbles
- "Rolls past" is the slope that starts a marble. One that's doing a column a second or more rolls on over gentler slopes. A slower one stops at once, unless it's going down a slope that would start it.
- Marbles pass one another on the shelf, and bounce off the room's walls. One that misses every cup, or stays on the shelf, scores nothing.

### The picture
- A marble is at rest if it's on the floor, or on the shelf with no speed. Of those at rest in one column of the shelf, or of the floor, the one that started furthest left is drawn there. The others, in the same order, are each drawn in the nearest free column. A tie goes to the one nearer the middle of the room, and then to the left one.
- A column is free if no marble is at rest in it or has been moved to it. On the shelf it needs wood, which the marble sits on. On the floor it's inside the room, and not under a cup's mouth.
- While a moving marble shares a cell with another, the one that started further right is seen.
- The `▾` in one column are stacked upward from just above the cups, with no gaps: steel lowest, then glass, then clay. Marbles of one kind share one.

### Undo and pauses
- `u` brings back a marble that's falling or on the floor.
- A pause or `u` drops a stroke whose tick hasn't come, so it isn't recorded. If that stroke took over, it's still practice.
- A pause's message is on the floor, where it hides no marble and no `▾`, nor the hint, the banner or the keys.

### Watching
- Each stroke has its own arrow for 8 ticks, even a stroke without breath. Practice has no arrows.
- After the screws, a swimming key ends a pause, and does nothing else.
- `v` at any score replays the whole game under the banner "Replay". For a practice, that's the strokes that I watched, and then mine. `r` at a lesson's score keeps "Lesson".

### The book
- A line is blank if it has nothing but spaces, tabs, form feeds and CRs, and blank lines count toward a bad line's number. A game's line may end in one CR, and any other stray character, even a space or a form feed, makes it bad. The last line needs no newline.
- There's one save after each scored game of my own, even one that's worth 0 or beats nothing. The only other is the last try as the program ends, which comes even if the save that failed was of the game just left.
- A save writes all of my bests, so it brings back those that were deleted from the file meanwhile. One that fails takes in nothing from the file.
- A save fails after waiting 5 seconds for another window that's stuck in its own. It also fails if the book's folder is missing: that reads as an empty book, and the folder isn't made.
- If the disk fails just after the new book has taken the old one's place, the file is the whole new book, though the screen says "Not saved".
- A job that's under way says "Not saved" only if the `r` that started it scored the game before, and that save failed. It says so on the floor, since there was no score to say it.

### The terminal
- A tick is due a twentieth of a second after the one before, or after the job begins to run, in watching and practice too. That's by the time of day, so a computer that has slept pauses the job, and so does a clock that's put forward. Time in a pause, in the menu, at a score or in an undo isn't lateness.
- A terminal that's too small pauses the job. The keys to undo, retry, move on and leave still work.
- Esc with another key within 50 ms is Alt and that key, and does nothing.
- After a signal such as SIGTERM, the program has 15 seconds to save and to put the screen back. It then ends by that signal, whether or not it saved.
- "Not saved" on standard error comes after the screen is put back, and names the book if there is one.
