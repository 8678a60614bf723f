 Job 3 of 6: The knotty plank                       Dare: leave it 5.0° crooked
   ▄███▄▖    “Let's see what the bubble says.”
  ( o o )   ╭─────────────────────────┬─────────────┬─────────────────────────╮
  ( ╭┴╮ )   │                         │    (o.o)    │                         │
   ╰─-─╯    ╰─────────────────────────═══════════════─────────────────────────╯
 Caution 0   Breath ████████████   Screws ░░░░░░░░░░░░ 0/70 centered ticks

 True slope  0.0°         Rolls past  ● steel 1.0°  ○ glass 2.5°  ◉ clay 4.5°


                          ●    ●        ○
                ╌╌╌╌╌╌██████████████████████████╌╌╌████████╌╌╌╌╌╌
                      ╰─╯                               ╰─╯






                                               ▐       ▌           ▐       ▌
                                                 glass               steel
▀▀▀▀▀▀▀▀▀▀▀▀▀▀▀▀▀▀▀▀▀▀▀▀▀ Waiting for you. Tap ← or →. ▀▀▀▀▀▀▀▀▀▀▀▀▀▀▀▀▀▀▀▀▀▀▀▀▀
        A slow marble drops through a knothole, and a fast one jumps it.
            ← → swim   p pause   u undo   r retry   m menu   q quit
