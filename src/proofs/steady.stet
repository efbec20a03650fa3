// Why a replay knows when each figure last changed, and so which areas are steady, and which
// are at a new high.
part of board

// Whether `earlier_change` has the figure from its time until just before `timed_to`, and no
// longer.
spec fn is_dated(
  standing: Standing,
  drill: Drill,
  reports: [Report],
  topic: Int,
  area: Int,
) -> Bool {
  (since, end) = (standing.earlier_change.at, standing.timed_to)
  (0s == since == end or 0s <= since < end)
    and (since == 0s
      or latest_figure(drill.places, reports, topic, area, since - 1us)
        != standing.earlier_change.figure)
    and every time: Duration {
      if since <= time < end {
        latest_figure(drill.places, reports, topic, area, time) == standing.earlier_change.figure
      }
    }
}

// What the passing of time does to that change. It also leaves overtaken lines for later.
spec fn has_dated_on(before: Standing, after: Standing) -> Bool {
  after.turns == before.turns
    and (after.earlier_change.figure, after.earlier_change.at)
      == if after.timed_to == before.timed_to {
        (before.earlier_change.figure, before.earlier_change.at)
      } else {
        (before.known.figure, before.last_change().at)
      }
}

proof fn stop_gives_last_change(
  before: Standing,
  after: Standing,
  drill: Drill,
  arrived: Int,
  lines: [Line],
  topic: Int,
  area: Int,
  now: Duration,
) {
  require 0 <= arrived <= drill.reports.size
  require if arrived < drill.reports.size { drill.reports[arrived].at > now }
  require is_timed(before, drill, drill.reports[..arrived], lines, topic, area)
  require has_stopped(before, after, now)
  claim is_last_change(after.last_change().at, drill, topic, area, now)
  claim after.turns == Turns {}
  claim has_levels(after, drill, topic)
  claim after.heard.highest == highest_heard(drill, lines, topic, area)

  prove every time: Duration {
    if time <= now {
      known(drill, topic, area, time)
        == latest_figure(drill.places, drill.reports[..arrived], topic, area, time)
    }
  } by {
    later_reports_are_unknown(drill, arrived, drill.reports.size, topic, area, time)
  }

  spec at = before.last_change().at
  prove at == 0s or known(drill, topic, area, at - 1us) != known(drill, topic, area, now)
}

spec fn is_same_but_for_turns(before: Standing, after: Standing) -> Bool {
  after == Standing { ..before, turns: after.turns }
}

spec fn is_left_waiting(standing: Standing, line: Line) -> Bool {
  standing.last_change().at <= line.offered_at
    and if standing.heard.at is some(at) { at <= line.offered_at }
}

spec fn is_turn_at_level(standing: Standing, drill: Drill, line: Line) -> Bool {
  standing.last_change().at > line.offered_at
    and level_given(drill, line.sentence) == standing.known.level
}

// Whether `after` is `before` once it has taken in one overtaken line.
spec fn has_noted_line(before: Standing, after: Standing, drill: Drill, line: Line) -> Bool {
  is_same_but_for_turns(before, after)
    and after.turns.gave_known_level
      == (before.turns.gave_known_level or is_turn_at_level(before, drill, line))
    and (after.turns.overtaken_at is not none)
      == (before.turns.overtaken_at is not none or before.last_change().at > line.offered_at)
    and after.turns.steady_since
      == if is_left_waiting(before, line) {
        some(min(before.turns.steady_since else line.offered_at, line.offered_at))
      } else {
        before.turns.steady_since
      }
}

spec fn was_overtaken_for(drill: Drill, line: Line, topic: Int, area: Int) -> Bool {
  is_line_for(drill, line, topic, area) and was_overtaken(drill, line)
}

// Whether `after` is `before` once it has taken in all of them.
spec fn has_noted_lines(
  before: Standing,
  after: Standing,
  drill: Drill,
  lines: [Line],
  topic: Int,
  area: Int,
) -> Bool {
  is_same_but_for_turns(before, after)
    and (after.turns.overtaken_at is not none)
      == (before.turns.overtaken_at is not none or any line in lines {
        was_overtaken_for(drill, line, topic, area) and before.last_change().at > line.offered_at
      })
    and (every line in lines {
      if was_overtaken_for(drill, line, topic, area) and is_left_waiting(before, line) {
        after.turns.steady_since is some(since) and since <= line.offered_at
      }
    })
    and after.turns.gave_known_level
      == (before.turns.gave_known_level or any line in lines {
        was_overtaken_for(drill, line, topic, area) and is_turn_at_level(before, drill, line)
      })
}

proof fn turns_are_as_meant(
  before: Standing,
  after: Standing,
  drill: Drill,
  lines: [Line],
  topic: Int,
  area: Int,
  now: Duration,
) {
  require before.turns == Turns {} and before.heard.at == last_heard_at(drill, lines, topic, area)
  require is_last_change(before.last_change().at, drill, topic, area, now)
  require before.known.level == level_of(drill, topic, known(drill, topic, area, now))
  require before.heard.highest == highest_heard(drill, lines, topic, area)
  require has_noted_lines(before, after, drill, lines, topic, area)
  claim after.is_at_new_high() == is_at_new_high(drill, lines, topic, area, now)
  claim (after.turns.overtaken_at is not none) == has_overtaken_turn(drill, lines, topic, area, now)
  claim is_steady_since(after.turns.steady_since, drill, lines, topic, area, now)
}
