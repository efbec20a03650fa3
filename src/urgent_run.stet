// Looks back over the urgent lines since an ordinary one last took a turn.
import ./board { shows }
import ./choice { queue_of }
import ./drill { Drill }
import ./line { Line }
import ./standing { Standing }
import ./turns { is_steady }
import ./spec/fairness { has_stood_still, was_turn_for }
import ./spec/meaning { reaches }
import ./spec/urgency {
  are_warnings_stalled, urgent_run_start, urgent_turns, was_unfinished_warning,
}

// The position of the first line after that ordinary one.
pub fn start(drill: Drill, lines: [Line]) -> Size {
  claim result == urgent_run_start(drill, lines)

  last_ordinary = lines.find_last_where(line => {
    queue_of(drill, line.sentence) is not :urgent and line.took_turn(drill)
  })

  (last_ordinary else -1) + 1
}

// How many turns each area has had on the topic in the run. `areas` is where each stands on it.
pub fn count_turns(
  drill: Drill,
  lines: [Line],
  from: Size,
  topic: Int,
  areas: [Standing],
  now: ProofOnly<Duration>,
) -> List<Int> {
  proved require from == urgent_run_start(drill, lines) and shows(areas, drill, lines, topic, now)
  claim result.size == areas.size
  claim every area, count in result { count == urgent_turns(drill, lines, topic, area, now) }

  var counts = List.filled(areas.size, 0)
  run = lines[from..]
  for index, line in run {
    invariant counts.size == areas.size and every area, count in counts {
      count == run[..index].count(line => was_turn_for(drill, line, topic, area, now))
    }

    prove every area in 0..areas.size {
      has_stood_still(drill, topic, area, line.offered_at, now)
        == (areas[area].known_since() <= line.offered_at)
    }

    if line.sentence.topic == topic and line.took_turn(drill) {
      counts = with_turn(counts, drill, line, areas)
    }
  }

  counts
}

// Adds a line that took a turn.
fn with_turn(counts: [Int], drill: Drill, line: Line, areas: [Standing]) -> List<Int> {
  proved require counts.size == areas.size
  claim result.size == counts.size
  claim every area, standing in areas {
    if reaches(drill, line.sentence, area) and not is_steady(standing, line) {
      result[area] == counts[area] + 1
    } else {
      result[area] == counts[area]
    }
  }

  var after = copy counts
  for named in line.sentence.places {
    place = drill.places.all[named]
    for area in place.first_area..place.end_area {
      if not is_steady(areas[area], line) { after[area] = counts[area] + 1 }
    }
  }

  after
}

// Whether the last two turns both went to first warnings that were overtaken.
pub fn is_stalled(drill: Drill, lines: [Line]) -> Bool {
  claim result == are_warnings_stalled(drill, lines)

  turns.are_last_two(drill, lines, none, line => is_unfinished_warning(drill, line))
}

fn is_unfinished_warning(drill: Drill, line: Line) -> Bool {
  claim result == was_unfinished_warning(drill, line)

  queue_of(drill, line.sentence) is :urgent
    and line.sentence.statement is :news(_)
    and line.overtaken_at(drill) is not none
}
