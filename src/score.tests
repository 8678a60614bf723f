import ./marble { Cup, resting }

const glass_cup = Cup { column: 0, reach: 3, kind: :glass }
const matched = Marble { kind: :glass, place: :potted(0, glass_cup) }
const mismatched = Marble { kind: :clay, place: :potted(0, glass_cup) }
const spilled = Marble { kind: :glass, place: :spilled(0) }

test "pots, matches and crookedness add up, whichever way the shelf leans" {
  score = of([matched, mismatched, spilled, resting(:glass, 0)], each(-429, 429), 500)
  expect score.points() == 200 + 100 + 84 and score.stars() == [false, false, false]
}

test "each star is earned by itself" {
  expect of([matched, mismatched], 499, 500).stars() == [true, false, false]
  expect of([matched, matched], 499, 500).stars() == [true, true, false]
  expect of([matched, spilled], -500, 500).stars() == [false, false, true]
}
