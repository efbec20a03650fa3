// Where one area stands on one topic: what's known, what its listeners have heard, and how long
// they've waited.
import ./drill { Figure }
import ./line { Statement }
import ./topic { Level }
import ./turns { Turns }
import ./spec/meaning { is_true }

// An area waits whenever what it has heard differs from what's known.
pub data Waits {
  first: Duration = 0s,    // all of its waiting before it heard anything on the topic
  current: Duration = 0s,  // the wait that's still going on
  longest: Duration = 0s,
  total: Duration = 0s,
  understated: Duration = 0s,  // all of its waiting while what's known was above what it had heard
}

pub data Standing {
  known: Figure? = none,
  known_level: Level = 0,
  earlier: Figure? = none,  // what was known just before `timed_to`
  earlier_since: Duration = 0s,
  earlier_changed_by: u32 = 0,
  heard: Figure? = none,
  heard_at: Duration? = none,
  turns: Turns = Turns {},
  waits: Waits = Waits {},
  heard_level: Level = 0,
  highest_heard: Level = 0,

  // Every report touches these two and the first two. That's quicker while they're at the ends,
  // where they lie together in a list, and while a Standing fits in 128 bytes.
  report: Size = 0,         // the position of its latest report, even if that was a repeat
  timed_to: Duration = 0s,  // `waits` covers the time up to here
}

pub fn Standing.is_waiting(self) -> Bool { @heard != @known }

// When its figure last changed. A report that repeats the figure is no change, and nor is one
// that's overridden at the same instant.
pub fn Standing.known_since(self) -> Duration {
  if @known == @earlier { @earlier_since } else { @timed_to }
}

// The position of the report that made that change. Of several at that instant, it's the last.
pub fn Standing.changed_by(self) -> Size {
  if @known == @earlier { @earlier_changed_by } else { @report }
}

// When it last had a turn on the topic, whether or not it heard the line.
pub fn Standing.turn_at(self) -> Duration? {
  match (@heard_at, @turns.overtaken_at) {
    (some(heard_at), some(overtaken_at)) => max(heard_at, overtaken_at)
    else => @heard_at else @turns.overtaken_at
  }
}

pub fn Standing.is_at_new_high(self) -> Bool {
  @known_level > @highest_heard and not @turns.gave_known_level
}

// Whether its statement is a fall or a withdrawal.
pub fn Standing.is_easing(self) -> Bool {
  @known_level < @heard_level or (@known is none and @heard is not none)
}

// How grave its statement is. A fall or a withdrawal is milder than any other.
pub fn Standing.gravity(self) -> Level {
  if @is_easing() { 0 } else { @known_level }
}

// This includes news that was withdrawn before anyone heard it.
pub fn Standing.has_had_news(self) -> Bool {
  @known is not none or @heard_at is not none or @waits.total > 0s
}

// The one statement that suits this area, if there's anything to say to it.
pub fn Standing.statement(self) -> Statement? {
  match (@heard, @known) {
    (none, none) => none
    (none, some(figure)) => :news(figure)
    (some(previous), none) => :withdrawal(previous)
    (some(previous), some(figure)) => if previous == figure {
      :reminder(figure)
    } else {
      :correction(previous, figure)
    }
  }
}

// Whether the area may be included in the statement. News may be told again to those who have it,
// but not to those who heard another figure, since they're owed a correction.
pub fn Standing.allows(self, statement: Statement) -> Bool {
  claim result == is_true(statement, @known, @heard)

  @statement() == statement or (statement is :news(figure) and @statement() == :reminder(figure))
}

pub fn Standing.learn(edit self, figure: Figure?, level: Level, report: Size, at: Duration) {
  @pass_time(at)
  @known = figure
  @known_level = level
  @report = report
}

pub fn Standing.hear(edit self, figure: Figure?, level: Level, at: Duration) {
  @pass_time(at)
  @heard = figure
  @heard_level = level
  @highest_heard = max(@highest_heard, level)
  @heard_at = at
}

// Brings the waits up to `now`, which is the last step.
pub fn Standing.stop(edit self, now: Duration) {
  @pass_time(now)
  if not @is_waiting() { @waits.current = 0s }
}

// A wait ends only when some time passes without one. So it isn't cut in two by a report for a
// region that's overridden for one of its areas at the same instant.
fn Standing.pass_time(edit self, now: Duration) {
  require @timed_to <= now

  if now == @timed_to { return }
  passed = now - @timed_to
  @earlier_since = @known_since()
  @earlier_changed_by = u32(@changed_by())
  @earlier = @known
  @timed_to = now
  if not @is_waiting() {
    @waits.current = 0s
    return
  }

  @waits.current += passed
  @waits.total += passed
  @waits.longest = max(@waits.longest, @waits.current)
  if @heard_at is none { @waits.first += passed }
  if @known_level > @heard_level { @waits.understated += passed }
}
