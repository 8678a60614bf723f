// A Session runs the view with no terminal.

const left = "\x1b[D"
const right = "\x1b[C"

type Player { app: App, session: ui.Session }

fn Player.new() -> Player {
  var player = Player { app: App.new(), session: ui.Session.new((80, 24)) }
  _ = player.screen()
  player
}

fn Player.screen(edit self) -> Text {
  @session.render((edit provider) => with ui.View = edit provider { show(edit @app) }).text()
}

fn Player.press(edit self, keys: Str) {
  @session.send_keys(keys)
  _ = @screen()
}

fn Player.wait(edit self, ticks: Int) {
  for _ in 0..ticks {
    @session.advance(tick)
    _ = @screen()
  }
}

test "the arrows and the letters swim" {
  (key, face) = each((left, "(<< )"), ("a", "(<< )"), (right, "( >>)"), ("D", "( >>)"))
  var player = Player.new()
  expect player.screen().contains("(o.o)")
  player.press(key)
  player.wait(1)
  expect player.screen().contains(face)
}

test "a burst of keys is one stroke" {
  var once = Player.new(), burst = Player.new()
  once.press(right)
  burst.press(right.repeat(9))
  once.wait(5)
  burst.wait(5)
  expect once.screen() == burst.screen()
}
