// Holds back a warning's change or withdrawal once the area has had two urgent turns on its topic,
// so that a stream of changes can't shut out the ordinary lines.
part proofs/holding

import ./board { Board, is_board_of, shows }
import ./drill { Drill }
import ./line { Line }
import ./need { Need, are_all_needs, describes }
import ./queue { queue_of }
import ./standing { Standing }
import ./turns { is_steady }
import ./spec/fairness { has_stood_still, turn_owed, was_turn_for }
import ./spec/meaning { heard, reaches }
import ./spec/urgency {
  are_warnings_stalled, goes_first, is_first_warning_owed, is_ordinary_line_owed, urgent_run_start,
  urgent_turns, was_unfinished_warning,
}

// The needs that may lead the next line: those that are due, less any change or withdrawal that has
// to wait for an ordinary line.
pub fn ready_needs(
  drill: Drill,
  lines: [Line],
  board: Board,
  needs: [Need],
  now: ProofOnly<Duration>,
) -> List<Need> {
  proved require is_board_of(board, drill, lines, now) and are_all_needs(needs, drill, board, now)
  claim are_ready_needs(result, drill, lines, board, now)

  due = needs.filter(need => need.is_due())
  proof due_needs_are_what_is_owed(due, needs, drill, lines, board, now)

  // There's no ordinary line to wait for.
  if due.all(need => need.queue is :urgent) { return due }

  // No ordinary line can start until the first warnings are finished. If those keep being broken
  // off, a change that waited for one would never be heard.
  if due.any(need => need.is_first_warning()) and is_stalled(drill, lines) { return due }

  from = run_start(drill, lines)
  counts =
    List.filled_by(board.size, topic => count_turns(drill, lines, from, topic, board[topic], now))
  prove every need in due {
    counts[need.topic][need.area] == urgent_turns(drill, lines, need.topic, need.area, now)
  }

  due.filter(need => {
    need.queue is not :urgent
      or need.is_first_warning()
      or need.is_at_new_high
      or counts[need.topic][need.area] < 2
  })
}

// The position of the first line since an ordinary one last took a turn.
fn run_start(drill: Drill, lines: [Line]) -> Size {
  claim result == urgent_run_start(drill, lines)

  last_ordinary = lines.find_last_where(line => {
    queue_of(drill, line.sentence) is not :urgent and line.took_turn(drill)
  })

  (last_ordinary else -1) + 1
}

// How many turns each area has had on the topic in the run. `areas` is where each stands on it.
fn count_turns(
  drill: Drill,
  lines: [Line],
  from: Size,
  topic: Int,
  areas: [Standing],
  now: ProofOnly<Duration>,
) -> List<Int> {
  proved require from == urgent_run_start(drill, lines) and shows(areas, drill, lines, topic, now)
  claim result.size == areas.size
  claim every area, count in result { count == urgent_turns(drill, lines, topic, area, now) }

  var counts = List.filled(areas.size, 0)
  run = lines[from..]
  for index, line in run {
    invariant counts.size == areas.size and every area, count in counts {
      count == run[..index].count(line => was_turn_for(drill, line, topic, area, now))
    }

    prove every area in 0..areas.size {
      has_stood_still(drill, topic, area, line.offered_at, now)
        == (areas[area].last_change().at <= line.offered_at)
    }

    if line.sentence.topic == topic and line.took_turn(drill) {
      counts = with_turn(counts, drill, line, areas)
    }
  }

  counts
}

// Adds a line that took a turn.
fn with_turn(counts: [Int], drill: Drill, line: Line, areas: [Standing]) -> List<Int> {
  proved require counts.size == areas.size
  claim result.size == counts.size
  claim every area, standing in areas {
    if reaches(drill, line.sentence, area) and not is_steady(standing, line) {
      result[area] == counts[area] + 1
    } else {
      result[area] == counts[area]
    }
  }

  var after = copy counts
  for named in line.sentence.places {
    place = drill.places.all[named]
    for area in place.first_area..place.end_area {
      if not is_steady(areas[area], line) { after[area] = counts[area] + 1 }
    }
  }

  after
}

// Whether the last two turns both went to first warnings that were overtaken.
fn is_stalled(drill: Drill, lines: [Line]) -> Bool {
  claim result == are_warnings_stalled(drill, lines)

  turns.are_last_two(drill, lines, none, line => is_unfinished_warning(drill, line))
}

fn is_unfinished_warning(drill: Drill, line: Line) -> Bool {
  claim result == was_unfinished_warning(drill, line)

  queue_of(drill, line.sentence) is :urgent
    and line.sentence.statement is :news(_)
    and line.overtaken_at(drill) is not none
}

// Whether the area is owed a line on the topic, and doesn't have to wait for an ordinary one.
spec fn is_ready(drill: Drill, lines: [Line], topic: Int, area: Int, now: Duration) -> Bool {
  turn_owed(drill, lines, topic, area, now) is some(queue)
    and (queue is not :urgent or goes_first(drill, lines, topic, area, now))
}

// Whether there's a need for each area and topic that's ready, and for no other.
pub spec fn are_ready_needs(
  needs: [Need],
  drill: Drill,
  lines: [Line],
  board: Board,
  now: Duration,
) -> Bool {
  (every need in needs {
    describes(need, drill, board, now)
      and turn_owed(drill, lines, need.topic, need.area, now) == need.queue
      and is_ready(drill, lines, need.topic, need.area, now)
  })
    and every topic in 0..drill.topics.size {
      every area in 0..drill.places.area_count() {
        if is_ready(drill, lines, topic, area, now) {
          any need in needs { need.topic == topic and need.area == area }
        }
      }
    }
}
