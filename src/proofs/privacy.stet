// Proves that no reply made from a rehearsal's drill depends on reports that are still to come.
// Nothing calls this code.
import error
import server/private_rows { Private }
import ../access { Seat, Viewer }
import ../debrief { Page }
import ../prompter
import ../state { SavedDrill, State }
import ../spec/secrecy { agree_so_far, what_is_to_come_is_hidden }

type Outcome<T> = replied(T) | refused(error.Error)

fn outcome<T>(reply: fn() -> T fails error.Error) -> Outcome<T> {
  :replied(reply() catch refusal { return :refused(refusal) })
}

fn with_drill(state: State, seat: Seat, saved: SavedDrill) -> State {
  var changed = copy state
  changed.drills.put(
    (seat.trainer_id(), seat.rehearsal.drill_id),
    Private(seat.trainer_id(), saved),
  )
  changed
}

// Makes each reply twice, with two drills in the store that agree up to the rehearsal's saved time,
// and compares the two. `fails nothing` makes sure that refusals are compared too.
pub fn replies_hide_what_is_to_come(
  state: State,
  viewer: Viewer,
  id: Str,
  page: Page,
  a: SavedDrill,
  b: SavedDrill,
) -> ProofOnly<Bool> fails nothing {
  claim result

  seat = access.seat(state, viewer, id) catch _ { return proof_only(true) }
  stopwatch = seat.rehearsal.stopwatch
  elapsed = if stopwatch.stage is :ready { none } else { some(stopwatch.elapsed) }
  (with_a, with_b) = (with_drill(state, seat, a), with_drill(state, seat, b))
  (part_of_a, part_of_b) = (seat.drill(with_a), seat.drill(with_b))
  prove if agree_so_far(a.drill, b.drill, elapsed) { identical(part_of_a, part_of_b) } by {
    what_is_to_come_is_hidden(a.drill, b.drill, part_of_a, part_of_b, elapsed)
  }

  cue_a = outcome(() => prompter.cue_reply(with_a, seat))
  cue_b = outcome(() => prompter.cue_reply(with_b, seat))
  lines_a = outcome(() => debrief.lines_reply(with_a, viewer, id, page))
  lines_b = outcome(() => debrief.lines_reply(with_b, viewer, id, page))
  waits_a = outcome(() => debrief.waits_reply(with_a, viewer, id, page))
  waits_b = outcome(() => debrief.waits_reply(with_b, viewer, id, page))
  proof_only(
    if agree_so_far(a.drill, b.drill, elapsed) {
      identical(cue_a, cue_b) and identical(lines_a, lines_b) and identical(waits_a, waits_b)
    }
  )
}
