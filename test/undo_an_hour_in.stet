// Times u an hour into a game, by the real clock. That would take an hour on a terminal.
import /src/app { App }

fn main() {
  var app = App.new()
  app.score_and_start()
  for ticks in 0..72_000 {
    if ticks % 40 < 10 { app.swim(:right) }
    app.tick()
  }

  started_at = Clock.monotonic()
  for _ in 0..20 { app.undo() }
  each_press = (Clock.monotonic() - started_at) / 20
  if app.job?.ticks != 72_000 - 20 * 40 { panic("it didn't go back 40 ticks each time") }
  if each_press > 100ms { panic("each u took {each_press}") }
  Console.print("each u took {each_press}")
}
