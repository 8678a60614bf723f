import ./plans

test "a cup has room to show every marble of its job" {
  for plan in plans.all {
    for cup in plan.room.cups {
      var frame = Frame.new((80, 24))
      potted = plan.marbles.map(_ => Marble { kind: :steel, place: :potted(0, cup) })
      draw_cup(edit frame, cup, potted)
      row = frame.text().lines()[rim_row].trim()
      expect row.starts_with("▐") and row.ends_with("▌") and row.count("●") == potted.size
    }
  }
}
