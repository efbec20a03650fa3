// What a scale means, and which lines it puts first, defined for claims. None of this runs.
import ../drill { Drill, Figure }
import ../line { Line, Sentence }
import ./fairness { is_line_for, turn_owed, turn_used, was_heard, was_turn_for }
import ./meaning { is_behind, known, last_heard_at, reaches, stated }

// The figure's position on the topic's scale, counting from 1 for the mildest. Having no figure is
// below all of those, and on a topic with no scale nothing is above anything else.
pub spec fn level_of(drill: Drill, topic: Int, figure: Figure?) -> Int {
  claim result >= 0 and if figure is none { result == 0 }

  scale = drill.topics.get(topic)?.scale else return 0
  given = figure else return 0
  words = drill.figures.get(given) else return 0
  (scale.figures.find(words) else -1) + 1
}

// The level of the figure that a sentence gives.
pub spec fn level_given(drill: Drill, sentence: Sentence) -> Int {
  level_of(drill, sentence.topic, stated(sentence.statement))
}

pub spec fn is_fall(drill: Drill, sentence: Sentence) -> Bool {
  sentence.statement is :correction(previous, _)
    and level_of(drill, sentence.topic, previous) > level_given(drill, sentence)
}

// A sentence is as grave as the figure that it gives, unless it's a fall.
pub spec fn gravity_of(drill: Drill, sentence: Sentence) -> Int {
  if is_fall(drill, sentence) { 0 } else { level_given(drill, sentence) }
}

// Whether the area has a figure on a scale that's above every one that it has heard, and that no
// line which counts as its turn has given.
pub spec fn is_at_new_high(
  drill: Drill,
  lines: [Line],
  topic: Int,
  area: Int,
  now: Duration,
) -> Bool {
  opaque
  level = level_of(drill, topic, known(drill, topic, area, now))
  level > 0 and every line in lines {
    (if was_heard(drill, line, topic, area) { level_given(drill, line.sentence) < level })
      and if was_turn_for(drill, line, topic, area, now) {
        level_given(drill, line.sentence) != level
      }
  }
}

pub spec fn topics_mentioned(drill: Drill, lines: [Line], area: Int) -> Int {
  range_list(0, drill.topics.size)
    .count(topic => last_heard_at(drill, lines, topic, area) is not none)
}

// If an area is owed a graver line of this kind and topic, at a new high, then the sentence is
// ordinary news for one that has been mentioned on fewer topics.
pub spec fn puts_new_highs_first(
  drill: Drill,
  lines: [Line],
  sentence: Sentence,
  now: Duration,
) -> Bool {
  (topic, kind) = (sentence.topic, turn_used(drill, sentence))
  every area in 0..drill.places.area_count() {
    if turn_owed(drill, lines, topic, area, now) == kind
        and is_at_new_high(drill, lines, topic, area, now)
        and level_of(drill, topic, known(drill, topic, area, now)) > gravity_of(drill, sentence) {
      kind is :news and any other in 0..drill.places.area_count() {
        reaches(drill, sentence, other)
          and is_behind(drill, lines, topic, other, now)
          and topics_mentioned(drill, lines, other) < topics_mentioned(drill, lines, area)
      }
    }
  }
}

// The harm: a line that nobody heard holds back no figure but its own. If an area has heard only
// milder figures, and this one has never been offered to it, no milder warning is started on the
// topic, whatever else was broken off.
pub proof fn unheard_lines_hold_back_no_other_figure(
  drill: Drill,
  lines: [Line],
  sentence: Sentence,
  area: Int,
  now: Duration,
) {
  spec topic = sentence.topic
  spec level = level_of(drill, topic, known(drill, topic, area, now))

  require 0 <= area < drill.places.area_count() and level > 0
  require turn_owed(drill, lines, topic, area, now) == :urgent
  require every line in lines {
    if is_line_for(drill, line, topic, area) {
      level_given(drill, line.sentence) < level
        or (level_given(drill, line.sentence) > level and line.outcome is :interrupted(_))
    }
  }

  require turn_used(drill, sentence) is :urgent
    and puts_new_highs_first(drill, lines, sentence, now)

  claim gravity_of(drill, sentence) >= level
}

// The harm: new highs can't go first for ever. Once a line has been an area's turn, it's at a new
// high again only at another of the scale's figures, and at a higher one if it heard the line.
pub proof fn new_highs_run_out(
  drill: Drill,
  lines: [Line],
  turn: Line,
  topic: Int,
  area: Int,
  now: Duration,
) {
  spec level = level_of(drill, topic, known(drill, topic, area, now))

  require lines.has(turn) and was_turn_for(drill, turn, topic, area, now)
  require is_at_new_high(drill, lines, topic, area, now)

  claim drill.topics.get(topic)?.scale is some(scale) and 1 <= level <= scale.figures.size
  claim level != level_given(drill, turn.sentence)
  claim if turn.outcome is :confirmed(_) { level > level_given(drill, turn.sentence) }
}
