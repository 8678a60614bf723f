// The state of the whole game, and what the player can do to it. It knows nothing of the screen.
import io
import system { FsError }
import ./book { BadLine, Book }
import ./book_file
import ./bubble { Side }
import ./game
import ./job { Job }
import ./lessons
import ./plans { JobNumber, job_count }
import ./score { Score }

const undo_ticks = 40
const max_lateness = 250ms

// Where a job's strokes come from. Only my own games count.
pub type Mode =
  | own
  | watching(Showing, recording: List<Side?>)
  | practice(from: Job)  // the job just before the stroke with which I took over

pub type Showing = replay | lesson

// A save is due from when a game is scored until it has been tried.
pub type Saving = done | due | failed(SaveProblem)

pub type SaveProblem = no_path | bad_line(BadLine) | file(FsError)

pub type App {
  pub readonly selected: JobNumber = 0,
  pub readonly job: Job? = none,          // The menu shows when there's none.
  pub readonly is_running: Bool = false,  // A job waits for a stroke, at first and after a pause.
  pub readonly mode: Mode = :own,
  pub readonly book: Book,
  pub readonly saving: Saving = :done,
  stroke: Side? = none,  // the latest key since the last tick

  // Whether this job has to say "Not saved" while it's under way. That's so if starting it scored
  // the game before, since then no score or menu was shown that could say it.
  warns_in_play: Bool = false,

  // When a running job's next tick should come. If that's long past, the terminal has been frozen,
  // and the job pauses. It's none from each tick or pause until expect_tick sets it again.
  tick_due: Moment? = none,
}
  // Only a job that's running toward its score can be late.
  claim if @tick_due is not none {
    @is_running and @job is some(current) and not current.is_over()
  }

  // The job that's being played is the selected one, so its score is kept under its own number.
  claim if @job is some(current) { current.plan == plans.all[@selected] }
  claim if @mode is :practice(from) { @job is some(current) and from.is_moment_of(current) }

  // What I'm watching has had its recording's strokes and no others, whatever keys I've pressed.
  claim if @mode is :watching(_, recording) { @job is some(current) and current.follows(recording) }

  // No best score ever goes down.
  claim every method { @book.is_as_good_as(old @book) }

  // A save takes in other windows' games. Apart from that, no job's best is changed by playing
  // another, and only a job whose screws are in changes the book, as it's scored.
  claim every method except [save_if_due, save_if_failed] {
    every number in 0..job_count {
      number == old @selected or @book.best(number) == (old @book).best(number)
    }
  }

  claim every method except [save_if_due, save_if_failed] {
    @book == old @book
      or (@job is some(current) and current.is_over())
      or ((old self).awaits_score() and not @awaits_score())
  }

  // Once its screws are in, my game is never dropped. It's still here, or the book has counted it.
  // Undo has its own claim, that the game stays mine and the screws stay in.
  claim every method except [undo] {
    if (old self).awaits_score() and (old @job) is some(was) {
      (@awaits_score() and @job is some(current) and current.strokes == was.strokes)
        or @has_counted_game(old self)
    }
  }

  // Watching and practice never change the book, or call for a save.
  claim every method except [save_if_due] { (old @mode) is :own or @has_same_book(old self) }

  // A game that's under way is my own only if it was already, so it has been since its first tick.
  // Only undo takes it back, and that leaves the mode alone.
  claim every method except [undo] {
    if @mode is :own and @job is some(current) and current.ticks > 0 {
      (old @mode) is :own and (old @job) is some(earlier) and earlier.ticks <= current.ticks
    }
  }

// Whether the screws are in on my own game, and its marbles have yet to stop.
fn App.awaits_score(self) -> Bool {
  @mode is :own and @job is some(current) and current.is_fixed() and current.final_score() is none
}

// Whether the job that was selected earlier has earned this score since: it has the better points
// and the more stars, and a save is due.
spec fn App.has_earned(self, score: Score, earlier: App) -> Bool {
  (was, now) = (earlier.book.best(earlier.selected), @book.best(earlier.selected))
  now.points == max(was.points, score.points())
    and now.stars == max(was.stars, score.stars().count(is_earned => is_earned))
    and @saving is :due
}

// Whether the book is as it was earlier, and so is the state of its save.
spec fn App.has_same_book(self, earlier: App) -> Bool {
  @book == earlier.book and @saving == earlier.saving
}

// Whether the game that was under way earlier has earned the score that it ends with.
spec fn App.has_counted_game(self, earlier: App) -> Bool {
  earlier.job is some(fixed) and any ended: Job {
    fixed.is_moment_of(ended) and ended.final_score() is some(score) and @has_earned(score, earlier)
  }
}

// Whether my game has gone on from there, and has earned exactly its score if it has one by now.
// If there was no such game, the book is as it was.
spec fn App.has_kept_score_since(self, earlier: App) -> Bool {
  if not earlier.awaits_score() { return @has_same_book(earlier) and not @awaits_score() }
  earlier.job is some(fixed)
    and @job is some(current)
    and fixed.is_moment_of(current)
    and current.is_fixed()
    and if current.final_score() is some(score) {
      @has_earned(score, earlier)
    } else {
      @has_same_book(earlier)
    }
}

pub fn App.new(take book: Book = Book.new()) -> App {
  claim result.book == old book

  App { book }
}

pub fn App.move_selection(edit self, by: Int) {
  require @job is none

  @selected = (@selected + by).floor_mod(job_count)
}

// Scores any game whose screws are in, and then starts the selected job afresh, as my own game.
pub fn App.score_and_start(edit self) {
  @warns_in_play = @awaits_score()
  @skip_to_score()
  @job = Job.new(plans.all[@selected])
  @mode = :own
  @pause()
}

fn App.watch(edit self, showing: Showing, take recording: List<Side?>) {
  @score_and_start()
  @mode = :watching(showing, recording)
  @is_running = true
}

pub fn App.watch_lesson(edit self) { @watch(:lesson, lessons.of(@selected).strokes) }

pub fn App.replay_best(edit self) {
  claim @selected == old @selected
  claim if (old @book).points_game(@selected) is some(best) {
    @mode is :watching(:replay, recording) and recording == best.strokes and @job?.ticks == 0
  }

  if @book.points_game(@selected) is some(best) { @watch(:replay, best.strokes) }
}

// Replays the game that has just been scored. Before the score, this does nothing.
pub fn App.replay_last(edit self) {
  claim @selected == old @selected
  claim if (old @job) is some(ended) and ended.is_over() {
    @mode is :watching(:replay, recording) and recording == ended.strokes and @job?.ticks == 0
  }

  if @job is some(current) and current.final_score() is not none {
    @watch(:replay, current.strokes)
  }
}

pub fn App.retry(edit self) {
  claim @mode == old @mode
  claim if @mode is :practice(from) { @job == from and not @is_running and @stroke is none }

  match @mode {
    :own => @score_and_start()
    :watching(showing, recording) => @watch(showing, recording)
    :practice(from) => {
      moment = copy from
      @pause()
      @job = moment
    }
  }
}

// Takes back my last ticks, and waits. While I'm watching, or at a score, this does nothing.
pub fn App.undo(edit self) {
  claim @mode == old @mode and @selected == old @selected
  claim @has_same_book(old self)

  // It goes back as far as it can, within 40 ticks and not past the start of a practice.
  claim if (old @job) is some(was) and not was.is_over() and @mode is not :watching(_, _) {
    limit = max(was.ticks - 40, if @mode is :practice(from) { from.ticks } else { 0 })
    not @is_running
      and @stroke is none
      and @job is some(now)
      and now.is_moment_of(was)
      and now.ticks >= limit
      and every further in limit..now.ticks { not was.can_go_back_to(further) }
  } else {
    @job == old @job and @is_running == old @is_running and @stroke == old @stroke
  }

  // It never moves a shelf that's screwed down, or takes a marble out of its cup.
  claim if (old @job) is some(was) and @job is some(now) {
    (not was.is_fixed() or (now.is_fixed() and now.tilt == was.tilt))
      and every i, one in was.marbles {
        if one.place is :potted(_, _) { now.marbles[i] == one }
      }
  }

  current = @job else return
  if current.final_score() is not none { return }
  earliest = match @mode {
    :own => 0
    :watching(_, _) => return
    :practice(from) => from.ticks
  }

  earlier = current.taken_back_to(max(current.ticks - undo_ticks, earliest))
  @pause()
  @job = earlier
}

// Scores any game whose screws are in, and then goes back to the menu.
pub fn App.score_and_leave(edit self) {
  @skip_to_score()
  @pause()
  @job = none
  @mode = :own
}

// While I'm watching, this takes over, unless the screws are in.
pub fn App.swim(edit self, side: Side) {
  claim @job == old @job and @stroke == side and @is_running
  claim if (old @mode) is :watching(_, _) and @job is some(current) and not current.is_fixed() {
    @mode is :practice(from) and from == current
  } else {
    @mode == old @mode
  }

  if @mode is :watching(_, _) and @job is some(current) and not current.is_fixed() {
    @mode = :practice(current)
  }

  @stroke = side
  @is_running = true
}

pub fn App.pause(edit self) {
  claim @job == old @job and @mode == old @mode

  @stroke = none
  @is_running = false
  @tick_due = none
}

// Notes when the next tick is due, unless that's known already.
pub fn App.expect_tick(edit self, due: Moment) {
  if @tick_due is none and @is_running and @job is some(current) and current.final_score() is none {
    @tick_due = due
  }
}

// Pauses a job whose next tick is overdue, so that it doesn't go on behind a frozen terminal.
pub fn App.pause_if_late(edit self, now: Moment) {
  claim @job == old @job and @mode == old @mode

  if @tick_due is some(due) and now - due > max_lateness { @pause() }
}

pub fn App.toggle_pause(edit self) {
  claim @job == old @job and @mode == old @mode

  if @is_running { @pause() } else { @is_running = true }
}

fn next_stroke(job: Job, mode: Mode, key: Side?) -> Side? {
  if mode is :watching(_, recording) { job.next_stroke_in(recording) } else { key }
}

pub fn App.tick(edit self) {
  // The tick that finishes a job keeps the better points and the more stars. Others earn nothing.
  spec could_earn = (old @mode) is :own and (old @job) is some(earlier) and not earlier.is_over()
  claim @selected == old @selected and @mode == old @mode
  claim if could_earn and @job is some(current) and current.final_score() is some(score) {
    @has_earned(score, old self)
  } else {
    @has_same_book(old self)
  }

  // Until the screws, a tick is one move of the bubble, by one stroke, and one reading. The stroke
  // is mine unless I'm watching, and it's the one that's recorded.
  claim if (old @job) is some(earlier) and not earlier.is_fixed() {
    stroke = if @mode is :watching(_, recording) {
      earlier.next_stroke_in(recording)
    } else {
      old @stroke
    }

    @job is some(current)
      and current.strokes == earlier.strokes + [stroke]
      and current.bubble == earlier.bubble.after(earlier.tilt, stroke)
      and current.carpenter == earlier.carpenter.after(current.bubble.position)
  }

  @tick_due = none
  edit current = @job else return
  can_count = @mode is :own and current.final_score() is none
  current.tick(next_stroke(current, @mode, @stroke.take()))
  if can_count and game.of(@selected, current) is some(finished) {
    @book.add(finished)
    @saving = :due
  }
}

// Ticks until the marbles stop, which puts my own game in the book. Before the screws, this does
// nothing.
fn App.skip_to_score(edit self) {
  claim @selected == old @selected and @mode == old @mode
  claim @has_kept_score_since(old self) and not @awaits_score()

  while @job is some(current) and current.is_fixed() and current.final_score() is none {
    invariant @has_kept_score_since(old self)

    @tick()
  }
}

// Once the screws are in, this skips to the score. From my own score it goes to the next job, or to
// the menu after the last. From one that doesn't count, it lets me play that job.
pub fn App.move_on(edit self) {
  if @job?.final_score() is none {
    @skip_to_score()
  } else if @mode is not :own {
    @score_and_start()
  } else {
    @score_and_leave()
    if @selected + 1 < job_count {
      @selected += 1
      @score_and_start()
    }
  }
}

// Whether the screen has to say "Not saved". After a failed save, the menu and a score always do.
pub fn App.needs_save_warning(self) -> Bool {
  @saving is :failed(_) and (@job is none or @job?.final_score() is not none or @warns_in_play)
}

pub fn App.save_if_due(edit self, path: Path?) {
  claim if (old @saving) is not :due { book_file.save never called and @has_same_book(old self) }

  if @saving is :due { @saving = try_to_save(edit @book, path) }
}

// This is the last try as the program ends, once I've left my job.
pub fn App.save_if_failed(edit self, path: Path?) {
  require @job is none

  claim if (old @saving) is not :failed(_) {
    book_file.save never called and @has_same_book(old self)
  }

  if @saving is :failed(_) { @saving = try_to_save(edit @book, path) }
}

// Returns how the save went. If it worked, the book has also taken in the file's games.
fn try_to_save(edit book: Book, path: Path?) -> Saving {
  file = path else return :failed(:no_path)
  book = book_file.save(file, book) catch e {
    return match e {
      BadLine(bad) => :failed(:bad_line(bad))
      io.Error(why) => :failed(:file(why.reason))
    }
  }

  :done
}
