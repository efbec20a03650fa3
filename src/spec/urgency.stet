// When an urgent line goes first and when it waits, defined for claims. None of this runs.
//
// An urgent line is an instruction that's new, changed or withdrawn. Any other is ordinary.
import ../drill { Drill }
import ../line { Line, Sentence }
import ./fairness {
  has_overtaken_turn, took_a_turn, turn_owed, turn_used, was_overtaken, was_turn_for,
}
import ./gravity { is_at_new_high, is_fall }
import ./meaning { heard, is_behind, is_urgent, last_heard_at, reaches }

pub spec fn was_ordinary_turn(drill: Drill, line: Line) -> Bool {
  took_a_turn(drill, line) and turn_used(drill, line.sentence) is not :urgent
}

// The position of the first line after the last ordinary one that took a turn.
pub spec fn urgent_run_start(drill: Drill, lines: [Line]) -> Int {
  (lines.find_last_where(line => was_ordinary_turn(drill, line)) else -1) + 1
}

// How many turns the area has had on the topic since an ordinary line last took one.
pub spec fn urgent_turns(drill: Drill, lines: [Line], topic: Int, area: Int, now: Duration) -> Int {
  lines[urgent_run_start(drill, lines)..].count(line => was_turn_for(drill, line, topic, area, now))
}

pub spec fn is_ordinary_line_owed(drill: Drill, lines: [Line], now: Duration) -> Bool {
  any topic in 0..drill.topics.size {
    any area in 0..drill.places.area_count() {
      turn_owed(drill, lines, topic, area, now) is some(queue) and queue is not :urgent
    }
  }
}

pub spec fn is_first_warning_owed(drill: Drill, lines: [Line], now: Duration) -> Bool {
  any topic in 0..drill.topics.size {
    any area in 0..drill.places.area_count() {
      is_urgent(drill, topic)
        and is_behind(drill, lines, topic, area, now)
        and heard(drill, lines, topic, area) is none
    }
  }
}

pub spec fn was_unfinished_warning(drill: Drill, line: Line) -> Bool {
  is_urgent(drill, line.sentence.topic)
    and line.sentence.statement is :news(_)
    and was_overtaken(drill, line)
}

// The position of the last line that took a turn, of any kind.
pub spec fn latest_turn_taken(drill: Drill, lines: [Line]) -> Int? {
  lines.find_last_where(line => took_a_turn(drill, line))
}

// Whether the last two turns both went to first warnings that were overtaken.
pub spec fn are_warnings_stalled(drill: Drill, lines: [Line]) -> Bool {
  last = latest_turn_taken(drill, lines) else return false
  previous = latest_turn_taken(drill, lines[..last]) else return false
  was_unfinished_warning(drill, lines[last]) and was_unfinished_warning(drill, lines[previous])
}

// Whether the area is owed an urgent line that doesn't have to wait.
pub spec fn goes_first(drill: Drill, lines: [Line], topic: Int, area: Int, now: Duration) -> Bool {
  turn_owed(drill, lines, topic, area, now) == :urgent
    and (heard(drill, lines, topic, area) is none
      or is_at_new_high(drill, lines, topic, area, now)
      or urgent_turns(drill, lines, topic, area, now) < 2
      or not is_ordinary_line_owed(drill, lines, now)
      or (is_first_warning_owed(drill, lines, now) and are_warnings_stalled(drill, lines)))
}

pub spec fn is_urgent_line_ready(drill: Drill, lines: [Line], now: Duration) -> Bool {
  any topic in 0..drill.topics.size {
    any area in 0..drill.places.area_count() { goes_first(drill, lines, topic, area, now) }
  }
}

// An urgent line is for some area that goes first, and an ordinary one is started only if none
// does.
pub spec fn heeds_urgency(drill: Drill, lines: [Line], sentence: Sentence, now: Duration) -> Bool {
  if turn_used(drill, sentence) is :urgent {
    any area in 0..drill.places.area_count() {
      reaches(drill, sentence, area) and goes_first(drill, lines, sentence.topic, area, now)
    }
  } else {
    not is_urgent_line_ready(drill, lines, now)
  }
}

// Whether the area is owed a warning at a new high, or one on a topic where it has had no turn.
pub spec fn awaits_fresh_warning(
  drill: Drill,
  lines: [Line],
  topic: Int,
  area: Int,
  now: Duration,
) -> Bool {
  turn_owed(drill, lines, topic, area, now) == :urgent
    and (is_at_new_high(drill, lines, topic, area, now)
      or (last_heard_at(drill, lines, topic, area) is none
        and not has_overtaken_turn(drill, lines, topic, area, now)))
}

// No warning is lifted or lowered while any area awaits one of those, on any topic.
pub spec fn warns_before_easing(
  drill: Drill,
  lines: [Line],
  sentence: Sentence,
  now: Duration,
) -> Bool {
  if is_urgent(drill, sentence.topic)
      and (sentence.statement is :withdrawal(_) or is_fall(drill, sentence)) {
    every topic in 0..drill.topics.size {
      every area in 0..drill.places.area_count() {
        not awaits_fresh_warning(drill, lines, topic, area, now)
      }
    }
  }
}

// Whether the open line is ordinary, and an urgent one is ready to follow it.
pub spec fn should_break_off(drill: Drill, lines: [Line], now: Duration) -> Bool {
  opaque
  lines.last() is some(line)
    and line.outcome is :open
    and turn_used(drill, line.sentence) is not :urgent
    and is_urgent_line_ready(drill, lines, now)
}

// The harm: an area that hasn't been warned never waits behind the start of an ordinary line.
pub proof fn nothing_ordinary_precedes_a_first_warning(
  drill: Drill,
  lines: [Line],
  sentence: Sentence,
  now: Duration,
) {
  require heeds_urgency(drill, lines, sentence, now) and is_first_warning_owed(drill, lines, now)
  claim is_urgent(drill, sentence.topic) and sentence.statement is not :reminder(_)
}

// The harm: nor does one whose warning is at a new high.
pub proof fn nothing_ordinary_precedes_a_new_high(
  drill: Drill,
  lines: [Line],
  sentence: Sentence,
  topic: Int,
  area: Int,
  now: Duration,
) {
  require heeds_urgency(drill, lines, sentence, now) and 0 <= area < drill.places.area_count()
  require is_urgent(drill, topic) and is_behind(drill, lines, topic, area, now)
  require is_at_new_high(drill, lines, topic, area, now)
  claim is_urgent(drill, sentence.topic) and sentence.statement is not :reminder(_)
}

// The harm: warnings that only change can't shut out the rest. While an ordinary line is owed and
// nobody is owed a first warning, each urgent line is for an area that has had at most one turn
// since the last ordinary line's, or that's at a new high. Both of those run out.
pub proof fn changes_run_out_of_turns(
  drill: Drill,
  lines: [Line],
  sentence: Sentence,
  now: Duration,
) {
  require heeds_urgency(drill, lines, sentence, now) and turn_used(drill, sentence) is :urgent
  require is_ordinary_line_owed(drill, lines, now) and not is_first_warning_owed(drill, lines, now)
  claim any area in 0..drill.places.area_count() {
    reaches(drill, sentence, area)
      and (urgent_turns(drill, lines, sentence.topic, area, now) <= 1
        or is_at_new_high(drill, lines, sentence.topic, area, now))
  }
}

// The harm: an announcer is never told to break off in vain. If they interrupt the line then and
// there, the next is urgent, whether or not the one that they broke off took a turn.
pub proof fn breaking_off_brings_an_urgent_line(
  drill: Drill,
  earlier: [Line],
  open: Line,
  next: Sentence,
  now: Duration,
) {
  spec broken = Line { ..open, outcome: :interrupted(now) }

  require should_break_off(drill, earlier + [open], now)
  require heeds_urgency(drill, earlier + [broken], next, now)

  claim turn_used(drill, next) is :urgent

  line_without_turn_changes_nothing(drill, earlier, open, now)

  // If it did take a turn, that ends every change's wait.
  if not took_a_turn(drill, broken) {
    line_without_turn_changes_nothing(drill, earlier, broken, now)
  }
}

proof fn unheard_line_leaves_debts(drill: Drill, lines: [Line], line: Line, now: Duration) {
  require line.outcome is not :confirmed(_)
  claim every topic: Int {
    every area: Int {
      heard(drill, lines + [line], topic, area) == heard(drill, lines, topic, area)
        and turn_owed(drill, lines + [line], topic, area, now)
          == turn_owed(drill, lines, topic, area, now)
    }
  }
}

pub proof fn line_without_turn_changes_nothing(
  drill: Drill,
  lines: [Line],
  line: Line,
  now: Duration,
) {
  require not took_a_turn(drill, line)

  spec longer = lines + [line]
  claim is_urgent_line_ready(drill, longer, now) == is_urgent_line_ready(drill, lines, now)

  unheard_line_leaves_debts(drill, lines, line, now)
  prove is_first_warning_owed(drill, longer, now) == is_first_warning_owed(drill, lines, now)
  prove every topic in 0..drill.topics.size {
    every area in 0..drill.places.area_count() {
      goes_first(drill, longer, topic, area, now) == goes_first(drill, lines, topic, area, now)
    }
  }
}
