import ./playing { hovering_stroke }

fn drift(take bubble: Bubble, tilt: Tilt, ticks: Int) -> Bubble {
  for _ in 0..ticks { bubble = bubble.after(tilt, none) }
  bubble
}

// How many strokes it takes to stay in the middle for 100 ticks.
fn strokes_to_hold(tilt: Tilt) -> Int {
  var bubble = Bubble.new(), strokes = 0
  for _ in 0..100 {
    stroke = hovering_stroke(bubble, 0)
    if stroke is not none { strokes += 1 }
    bubble = bubble.after(tilt, stroke)
  }

  strokes
}

test "a stroke carries the bubble that way, and costs breath" {
  side = each(Side.all)
  swum = Bubble.new().after(0, side)
  expect swum.breath < full_breath
  expect 80 < drift(swum, 0, 5).position * side.sign < 130
}

test "an idle bubble tells the truth" (bubble: Bubble, tilt: Tilt) {
  rested = drift(bubble, tilt, 300)
  expect (rested.position - (-tilt).clamp(-vial_end, vial_end)).abs() < sluggishness
  expect rested.breath == full_breath
}

test "the steeper the shelf, the more strokes a lie takes" {
  expect 0 == strokes_to_hold(0) < strokes_to_hold(300) < strokes_to_hold(900)
}

test "a winded bubble can't swim" {
  winded = Bubble { breath: stroke_cost - 1 }
  expect winded.after(0, :right) == winded.after(0, none)
  expect Bubble { breath: stroke_cost }.after(0, :right).position > 0
}
