// Why the needs that are due are just what the areas are owed.
part of holding

proof fn due_needs_are_what_is_owed(
  due: [Need],
  needs: [Need],
  drill: Drill,
  lines: [Line],
  board: Board,
  now: Duration,
) {
  require is_board_of(board, drill, lines, now) and are_all_needs(needs, drill, board, now)
  require every need in due { needs.has(need) and need.is_due() }
  require every need in needs {
    if need.is_due() { due.has(need) }
  }

  claim every need in due {
    describes(need, drill, board, now)
      and turn_owed(drill, lines, need.topic, need.area, now) == need.queue
      and need.is_first_warning()
        == (need.queue is :urgent and heard(drill, lines, need.topic, need.area) is none)
  }

  claim every topic in 0..drill.topics.size {
    every area in 0..drill.places.area_count() {
      if turn_owed(drill, lines, topic, area, now) is not none {
        any need in due { need.topic == topic and need.area == area }
      }
    }
  }

  claim due.all(need => need.queue is :urgent) == not is_ordinary_line_owed(drill, lines, now)
  claim due.any(need => need.is_first_warning()) == is_first_warning_owed(drill, lines, now)
}
