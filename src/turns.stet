// Whose turn a line was.
//
// A line takes a turn if it's confirmed or overtaken. It counts as the turn of each of its areas,
// unless that area is steady in it: the line was overtaken, but the area's own figure has stayed
// the same since it was offered.
import ./board { shows }
import ./drill { Drill }
import ./line { Line }
import ./standing { Standing }
import ./topic { Level }
import ./spec/fairness { is_twice_steady, latest_turn_on }
import ./spec/urgency { latest_turn_taken }

// What the overtaken lines on a topic have meant for one area.
pub data Turns {
  overtaken_at: Duration? = none,  // when the last that counts as its turn was interrupted
  gave_known_level: Bool = false,  // whether any that counts gave the level that's known now

  // When the first that it's steady in was offered, of those since it last heard a line.
  steady_since: Duration? = none,
}

// The line has to have taken a turn, and to reach the area. If the area isn't steady in it, it
// counts as the area's turn.
pub fn is_steady(standing: Standing, line: Line) -> Bool {
  line.outcome is not :confirmed(_) and standing.last_change().at <= line.offered_at
}

// Takes in an overtaken line that gave the area a figure at `level`. That has to come after all of
// the area's reports, since any change to its figure makes the line its turn.
pub fn note_overtaken(edit standing: Standing, line: Line, level: Level, overtaken_at: Duration) {
  if not is_steady(standing, line) {
    standing.turns.overtaken_at = overtaken_at
    if level == standing.known.level { standing.turns.gave_known_level = true }
  } else if (standing.heard.at else line.offered_at) <= line.offered_at {
    standing.turns.steady_since =
      min(standing.turns.steady_since else line.offered_at, line.offered_at)
  }
}

// `areas` is where each area stands on the topic.
pub fn is_steady_in_last_two(
  drill: Drill,
  lines: [Line],
  topic: Int,
  areas: [Standing],
  area: Size,
  now: ProofOnly<Duration>,
) -> Bool {
  proved require shows(areas, drill, lines, topic, now) and area < areas.size
  claim result == is_twice_steady(drill, lines, topic, area, now)

  are_last_two(drill, lines, topic, line => {
    line.sentence.places.any(place => drill.places.covers(place, area))
      and is_steady(areas[area], line)
  })
}

// Whether two lines have taken a turn, on the topic if one is given, and the last two both match.
pub fn are_last_two(drill: Drill, lines: [Line], topic: Int?, matches: fn(Line) -> Bool) -> Bool {
  last = find_last(drill, lines, topic) else return false
  previous = find_last(drill, lines[..last], topic) else return false
  matches(lines[last]) and matches(lines[previous])
}

fn find_last(drill: Drill, lines: [Line], topic: Int?) -> Size? {
  claim result == match topic {
    some(given) => latest_turn_on(drill, lines, given)
    none => latest_turn_taken(drill, lines)
  }

  lines.find_last_where(line => {
    (topic is none or topic == line.sentence.topic) and line.took_turn(drill)
  })
}
