// Looks back over a topic's last turns, for the tries that an area has lost to its neighbours.
import ./board { shows }
import ./drill { Drill }
import ./line { Line }
import ./standing { Standing }
import ./spec/fairness { has_stood_still, is_twice_steady, latest_turn_on }

// Whether the area is steady in both of the topic's last two turns. `areas` is where each stands
// on the topic.
pub fn has_lost_two(
  drill: Drill,
  lines: [Line],
  topic: Int,
  areas: [Standing],
  area: Size,
  now: ProofOnly<Duration>,
) -> Bool {
  proved require shows(areas, drill, lines, topic, now) and area < areas.size
  claim result == is_twice_steady(drill, lines, topic, area, now)

  last = find_last_turn(drill, lines, topic) else return false
  previous = find_last_turn(drill, lines[..last], topic) else return false
  is_steady(drill, lines[last], area, areas[area])
    and is_steady(drill, lines[previous], area, areas[area])
}

fn find_last_turn(drill: Drill, lines: [Line], topic: Int) -> Size? {
  claim result == latest_turn_on(drill, lines, topic)

  lines.find_last_where(line => line.sentence.topic == topic and line.took_turn(drill))
}

fn is_steady(drill: Drill, line: Line, area: Size, standing: Standing) -> Bool {
  standing.known_since() <= line.offered_at
    and line.sentence.places.any(place => drill.places.covers(place, area))
    and line.overtaken_at(drill) is not none
}
