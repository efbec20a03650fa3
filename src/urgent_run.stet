// Looks back over the urgent lines since an ordinary one last took a turn.
import ./board { shows }
import ./choice { queue_of }
import ./drill { Drill }
import ./line { Line }
import ./standing { Standing }
import ./spec/fairness { has_stood_still, was_turn_for }
import ./spec/meaning { reaches }
import ./spec/urgency {
  are_warnings_stalled, latest_turn_taken, urgent_run_start, urgent_turns, was_unfinished_warning,
}

// The position of the first line after that ordinary one.
pub fn start(drill: Drill, lines: [Line]) -> Size {
  claim result == urgent_run_start(drill, lines)

  last_ordinary = lines.find_last_where(line => {
    queue_of(drill, line.sentence) is not :urgent and line.took_turn(drill)
  })

  (last_ordinary else -1) + 1
}

// How many turns each area has had on the topic in the run. `areas` is where each stands on it.
pub fn count_turns(
  drill: Drill,
  lines: [Line],
  from: Size,
  topic: Int,
  areas: [Standing],
  now: ProofOnly<Duration>,
) -> List<Int> {
  proved require from == urgent_run_start(drill, lines) and shows(areas, drill, lines, topic, now)
  claim result.size == areas.size
  claim every area, count in result { count == urgent_turns(drill, lines, topic, area, now) }

  var turns = List.filled(areas.size, 0)
  run = lines[from..]
  for index, line in run {
    invariant turns.size == areas.size and every area, count in turns {
      count == run[..index].count(line => was_turn_for(drill, line, topic, area, now))
    }

    prove every area in 0..areas.size {
      has_stood_still(drill, topic, area, line.offered_at, now)
        == (areas[area].known_since() <= line.offered_at)
    }

    if line.sentence.topic == topic and line.took_turn(drill) {
      turns = with_turn(turns, drill, line, areas)
    }
  }

  turns
}

// Adds a line that took a turn.
fn with_turn(turns: [Int], drill: Drill, line: Line, areas: [Standing]) -> List<Int> {
  proved require turns.size == areas.size
  claim result.size == turns.size
  claim every area, standing in areas {
    if reaches(drill, line.sentence, area) and counts_for(line, standing) {
      result[area] == turns[area] + 1
    } else {
      result[area] == turns[area]
    }
  }

  var after = copy turns
  for named in line.sentence.places {
    place = drill.places.all[named]
    for area in place.first_area..place.end_area {
      if counts_for(line, areas[area]) { after[area] = turns[area] + 1 }
    }
  }

  after
}

// A line that was overtaken isn't a steady area's turn.
fn counts_for(line: Line, standing: Standing) -> Bool {
  line.outcome is :confirmed(_) or standing.known_since() > line.offered_at
}

// Whether the last two turns both went to first warnings that were overtaken.
pub fn is_stalled(drill: Drill, lines: [Line]) -> Bool {
  claim result == are_warnings_stalled(drill, lines)

  last = find_last_turn(drill, lines) else return false
  previous = find_last_turn(drill, lines[..last]) else return false
  is_unfinished_warning(drill, lines[last]) and is_unfinished_warning(drill, lines[previous])
}

fn find_last_turn(drill: Drill, lines: [Line]) -> Size? {
  claim result == latest_turn_taken(drill, lines)

  lines.find_last_where(line => line.took_turn(drill))
}

fn is_unfinished_warning(drill: Drill, line: Line) -> Bool {
  claim result == was_unfinished_warning(drill, line)

  queue_of(drill, line.sentence) is :urgent
    and line.sentence.statement is :news(_)
    and line.overtaken_at(drill) is not none
}
