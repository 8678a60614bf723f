 Job 3 of 6: The knotty plank                       Dare: leave it 5.0° crooked
   ▄███▄▖    “Dead level. The bubble never lies!”
  ( ^ ^ )   ╭─────────────────────────┬─────────────┬─────────────────────────╮
  ( ╭┴╮ )   │                         │    (o.o)    │                         │
   ╰─v─╯    ╰─────────────────────────┴─────────────┴─────────────────────────╯
 Caution 0   Breath ████████████   Screws ████████████ 70/70 centered ticks

 True slope  0.0°         Rolls past  ● steel 1.0°  ○ glass 2.5°  ◉ clay 4.5°


                          ●    ●        ○
                ╌╌╌╌╌╌█+████████████████████████╌╌╌██████+█╌╌╌╌╌╌



                     ☆ 0 of 3 potted                      0
                     ☆ 0 of 3 in the right cup            0
                     ☆ 0.0° crooked (dare 5.0°)           0
                       Score                              0
                                               ▐       ▌           ▐       ▌
                                                 glass               steel
▀▀▀▀▀▀▀▀▀▀▀▀▀▀▀▀▀▀▀▀▀▀▀▀▀▀▀▀▀▀▀▀▀▀▀▀▀▀▀▀▀▀▀▀▀▀▀▀▀▀▀▀▀▀▀▀▀▀▀▀▀▀▀▀▀▀▀▀▀▀▀▀▀▀▀▀▀▀▀▀

              Enter move on   v replay   r retry   m menu   q quit
