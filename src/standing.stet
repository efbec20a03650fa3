// Where one area stands on one topic: what's known, what its listeners have heard, and how long
// they've waited.
import ./drill { Figure }
import ./line { Statement }
import ./topic { Level }
import ./turns { Turns }
import ./spec/meaning { is_true }

// An area waits whenever what it has heard differs from what's known.
pub data Waits {
  first: Duration = 0s,    // all of its waiting before it heard anything on the topic
  current: Duration = 0s,  // the wait that's still going on
  longest: Duration = 0s,
  total: Duration = 0s,
  understated: Duration = 0s,  // all of its waiting while what's known was above what it had heard
}

// What the area's latest report gave, even if that was a repeat. `report` is its position.
pub data Known { figure: Figure? = none, level: Level = 0, report: Size = 0 }

// What the area's last confirmed line gave, and when it was confirmed.
pub data Heard {
  figure: Figure? = none,
  level: Level = 0,
  at: Duration? = none,
  highest: Level = 0,  // of all that the area has heard
}

// The report at position `report` gave the area a different figure.
pub data Change { figure: Figure? = none, at: Duration = 0s, report: Size = 0 }

// A replay takes in each report and line at its time, and moves `timed_to` up to that. A later
// report at the same instant may still override `known`, so that instant is left out of `waits` and
// `earlier_change` until some time has passed.
//
// Keep `known` straight after `timed_to`. Every report touches both in each of its areas, and the
// largest drill is a tenth slower if they lie apart.
pub data Standing {
  waits: Waits = Waits {},
  timed_to: Duration = 0s,
  known: Known = Known {},
  heard: Heard = Heard {},
  earlier_change: Change = Change {},  // the last before `timed_to`
  turns: Turns = Turns {},
}

pub fn Standing.is_waiting(self) -> Bool { @heard.figure != @known.figure }

// A report that repeats the figure is no change, and nor is one that's overridden at the same
// instant. Of several reports at the instant of a change, this has the last.
pub fn Standing.last_change(self) -> Change {
  if @known.figure == @earlier_change.figure { return @earlier_change }
  Change { figure: @known.figure, at: @timed_to, report: @known.report }
}

// When it last had a turn on the topic, whether or not it heard the line.
pub fn Standing.turn_at(self) -> Duration? {
  match (@heard.at, @turns.overtaken_at) {
    (some(heard_at), some(overtaken_at)) => max(heard_at, overtaken_at)
    else => @heard.at else @turns.overtaken_at
  }
}

pub fn Standing.is_at_new_high(self) -> Bool {
  @known.level > @heard.highest and not @turns.gave_known_level
}

// Whether its statement is a fall or a withdrawal.
pub fn Standing.is_easing(self) -> Bool {
  @known.level < @heard.level or (@known.figure is none and @heard.figure is not none)
}

// How grave its statement is. A fall or a withdrawal is milder than any other.
pub fn Standing.gravity(self) -> Level {
  if @is_easing() { 0 } else { @known.level }
}

// This includes news that was withdrawn before anyone heard it.
pub fn Standing.has_had_news(self) -> Bool {
  @known.figure is not none or @heard.at is not none or @waits.total > 0s
}

// The one statement that suits this area, if there's anything to say to it.
pub fn Standing.statement(self) -> Statement? {
  match (@heard.figure, @known.figure) {
    (none, none) => none
    (none, some(figure)) => :news(figure)
    (some(previous), none) => :withdrawal(previous)
    (some(previous), some(figure)) => if previous == figure {
      :reminder(figure)
    } else {
      :correction(previous, figure)
    }
  }
}

// Whether the area may be included in the statement. News may be told again to those who have it,
// but not to those who heard another figure, since they're owed a correction.
pub fn Standing.allows(self, statement: Statement) -> Bool {
  claim result == is_true(statement, @known.figure, @heard.figure)

  @statement() == statement or (statement is :news(figure) and @statement() == :reminder(figure))
}

pub fn Standing.learn(edit self, known: Known, at: Duration) {
  @pass_time(at)
  @known = known
}

pub fn Standing.hear(edit self, figure: Figure?, level: Level, at: Duration) {
  @pass_time(at)
  @heard = Heard { figure, level, at, highest: max(@heard.highest, level) }
}

// Brings the waits up to `now`, which is the last step.
pub fn Standing.stop(edit self, now: Duration) {
  @pass_time(now)
  if not @is_waiting() { @waits.current = 0s }
}

// A wait ends only when some time passes without one. So it isn't cut in two by a report for a
// region that's overridden for one of its areas at the same instant.
fn Standing.pass_time(edit self, now: Duration) {
  require @timed_to <= now

  if now == @timed_to { return }
  passed = now - @timed_to
  @earlier_change = @last_change()
  @timed_to = now
  if not @is_waiting() {
    @waits.current = 0s
    return
  }

  @waits.current += passed
  @waits.total += passed
  @waits.longest = max(@waits.longest, @waits.current)
  if @heard.at is none { @waits.first += passed }
  if @known.level > @heard.level { @waits.understated += passed }
}
