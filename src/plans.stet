// The jobs that the player can take, easiest first. plans.tests has a way to win each of them.
import ./bubble { Tilt }
import ./carpenter { Temper }
import ./marble { Cup, Marble, Room, resting }

pub data Plan {
  title: Text,
  hint: Text,
  temper: Temper,
  room: Room,
  marbles: List<Marble>,  // from left to right
  dare: Tilt,             // how crooked the shelf has to be left, for a star
}

pub const job_count = all.size

// A job's place in `all`. The player sees one more than this.
pub type JobNumber = Int where 0 <= it < job_count

pub const all: List<Plan> = [
  Plan {
    title: "The spice shelf",
    hint: "Hover right of the marks until ▾ is over the cup, then hold the center.",
    temper: Temper { lag: 12, eagerness: 30, tolerance: 320, patience: 60 },
    room: Room { cups: [Cup { column: 27, reach: 4, kind: :glass }] },
    marbles: [resting(:glass, -6), resting(:glass, 2)],
    dare: 400,
  },
  Plan {
    title: "The bathroom ledge",
    hint: "Steel rolls on a slope that clay ignores. Send the steel left first.",
    temper: Temper { lag: 12, eagerness: 30, tolerance: 290, patience: 70 },
    room: Room {
      cups: [
        Cup { column: -24, reach: 4, kind: :steel },
        Cup { column: 27, reach: 4, kind: :clay },
      ],
    },
    marbles: [resting(:clay, -8), resting(:steel, -3), resting(:steel, 4), resting(:clay, 7)],
    dare: 550,
  },
  Plan {
    title: "The knotty plank",
    hint: "A slow marble drops through a knothole, and a fast one jumps it.",
    temper: Temper { lag: 14, eagerness: 30, tolerance: 270, patience: 70 },
    room: Room {
      cups: [
        Cup { column: 11, reach: 3, kind: :glass },
        Cup { column: 31, reach: 3, kind: :steel },
      ],
      knotholes: [9],
    },
    marbles: [resting(:steel, -14), resting(:steel, -9), resting(:glass, 0)],
    dare: 500,
  },
  Plan {
    title: "Grandpa's bookshelf",
    hint: "He's a second and a half behind you, so stop lying before it looks right.",
    temper: Temper { lag: 30, eagerness: 28, tolerance: 300, patience: 80 },
    room: Room {
      cups: [
        Cup { column: -25, reach: 4, kind: :steel },
        Cup { column: 22, reach: 3, kind: :glass },
        Cup { column: 31, reach: 3, kind: :clay },
      ],
    },
    marbles: [resting(:clay, -13), resting(:steel, -8), resting(:glass, 9), resting(:glass, 13)],
    dare: 600,
  },
  Plan {
    title: "The trophy shelf",
    hint: "This one is jumpy. Keep the bubble over the ═══ where he expects it.",
    temper: Temper { lag: 8, eagerness: 40, tolerance: 210, patience: 70 },
    room: Room {
      cups: [
        Cup { column: -27, reach: 3, kind: :clay },
        Cup { column: -11, reach: 2, kind: :glass },
        Cup { column: 23, reach: 3, kind: :steel },
      ],
      knotholes: [-9],
    },
    marbles: [resting(:glass, -4), resting(:clay, 3), resting(:steel, 9), resting(:steel, 13)],
    dare: 750,
  },
  Plan {
    title: "The Guild's mantelpiece",
    hint: "A master, five marbles and four cups. Save some breath for the screws.",
    temper: Temper { lag: 16, eagerness: 34, tolerance: 240, patience: 90 },
    room: Room {
      cups: [
        Cup { column: -24, reach: 3, kind: :glass },
        Cup { column: -8, reach: 2, kind: :steel },
        Cup { column: 23, reach: 3, kind: :steel },
        Cup { column: 32, reach: 3, kind: :clay },
      ],
      knotholes: [-6],
    },
    marbles: [
      resting(:glass, -12),
      resting(:steel, -2),
      resting(:clay, 1),
      resting(:clay, 4),
      resting(:steel, 16),
    ],
    dare: 800,
  },
]
