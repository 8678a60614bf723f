// The state of the whole game, and what the player can do to it. It knows nothing of the screen.
import ./bubble { Bubble, Side }

pub type App {
  pub readonly bubble: Bubble,
  stroke: Side? = none,  // the latest key since the last tick
}

pub fn App.new() -> App { App { bubble: Bubble.new() } }

pub fn App.swim(edit self, side: Side) { @stroke = side }

pub fn App.tick(edit self) { @bubble = @bubble.after(0, @stroke.take()) }
