# Notes

## Open questions about the spec
- Does a surprise change the number of centered ticks that he waits for? Here it does, but a centered reading never surprises him, so the number can't change during a count.
- Do marbles that are still rolling when the screws go in count? Here they do: they run on down the fixed shelf, and the job is scored once they've stopped.

## Rules that must always hold
1. The carpenter goes only by the readings he has seen. He never peeks at the true slope or the marbles.
2. He corrects late, and raises the end that the bubble was away from.
3. Every surprise makes him more cautious, and nothing else does.
4. The screws go in after exactly the number of centered ticks in a row that the screen shows, and then the shelf never moves again.
5. Marbles obey the true slope, whatever the bubble says.
6. A marble is potted once: it stays in its cup, and is scored once.
7. Every job can be won outright, and every job ends if I stop swimming.
