// Looks back over the urgent lines since an ordinary one last took a turn.
import ./choice { queue_of }
import ./drill { Drill }
import ./line { Line }
import ./standing { Standing }

// The position of the first line after that ordinary one.
pub fn start(drill: Drill, lines: [Line]) -> Size {
  last_ordinary = lines.find_last_where(line => {
    queue_of(drill, line.sentence) is not :urgent and line.took_turn(drill)
  })

  (last_ordinary else -1) + 1
}

// How many of the lines were a turn for each area on the topic. `areas` is where each stands on it.
pub fn count_turns(drill: Drill, run: [Line], topic: Int, areas: [Standing]) -> List<Int> {
  var turns = List.filled(areas.size, 0)
  for line in run {
    if line.sentence.topic != topic or not line.took_turn(drill) { continue }
    for named in line.sentence.places {
      place = drill.places.all[named]
      for area in place.first_area..place.end_area {
        if line.outcome is :confirmed(_) or areas[area].known_since() > line.offered_at {
          turns[area] += 1
        }
      }
    }
  }

  turns
}

// Whether the last two turns both went to first warnings that were overtaken.
pub fn is_stalled(drill: Drill, lines: [Line]) -> Bool {
  last = lines.find_last_where(line => line.took_turn(drill)) else return false
  previous = lines[..last].find_last_where(line => line.took_turn(drill)) else return false
  is_unfinished_warning(drill, lines[last]) and is_unfinished_warning(drill, lines[previous])
}

fn is_unfinished_warning(drill: Drill, line: Line) -> Bool {
  queue_of(drill, line.sentence) is :urgent
    and line.sentence.statement is :news(_)
    and line.overtaken_at(drill) is not none
}
