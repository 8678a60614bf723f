

                ╭──────────────────────────────────────────────╮
                │   T H E   L Y I N G   B U B B L E    (o.-)   │
                ╰──────────────────────────────────────────────╯

     You're the bubble in a spirit level, and the carpenter believes you.
     Tap → and he tilts the shelf so the marbles roll right. Tap ← for left.
     But you float to the high end, and swimming against that takes breath.
     He acts late, on the reading at ▼. Dart off the ═══ and he grows wary.
     Stay between the marks for his whole count, and he drives the screws.
     Pot each marble in its own cup, and leave the shelf good and crooked.
     Slipped? Press u to take back up to two seconds.
                                                          Best
                ▸ 1. The spice shelf             ☆ ☆ ☆       0
                  2. The bathroom ledge          ☆ ☆ ☆       0
                  3. The knotty plank            ☆ ☆ ☆       0
                  4. Grandpa's bookshelf         ☆ ☆ ☆       0
                  5. The trophy shelf            ☆ ☆ ☆       0
                  6. The Guild's mantelpiece     ☆ ☆ ☆       0

                                                       Total 0

           ↑ ↓ choose   Enter start   b best game   l lesson   q quit
