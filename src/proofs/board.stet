// Why a replay arrives at the right waits. It takes in one report or line at a time, and each area
// stays timed against those that it has taken in so far.
part of board

spec fn measures(waits: Waits, ticks: [Tick]) -> Bool {
  waits.total.micros() == total_wait(ticks)
    and waits.first.micros() == first_wait(ticks)
    and waits.longest.micros() == longest_wait(ticks)
    and waits.current.micros() == last_wait(ticks)
    and waits.understated.micros() == understated_time(ticks)
}

// The highest level that a confirmed line has given the area, or 0 if none has.
spec fn highest_heard(drill: Drill, lines: [Line], topic: Int, area: Int) -> Int {
  claim every line in lines {
    if was_heard(drill, line, topic, area) { level_given(drill, line.sentence) <= result }
  }

  claim result == 0 or any line in lines {
    was_heard(drill, line, topic, area) and level_given(drill, line.sentence) == result
  }

  last = lines.last() else return 0
  earlier = highest_heard(drill, lines[..lines.size - 1], topic, area)
  if was_heard(drill, last, topic, area) {
    max(earlier, level_given(drill, last.sentence))
  } else {
    earlier
  }
}

// Whether the waits are right up to `timed_to`, and these reports and lines change nothing after
// it.
spec fn is_timed(
  standing: Standing,
  drill: Drill,
  reports: [Report],
  lines: [Line],
  topic: Int,
  area: Int,
) -> Bool {
  opaque
  standing.timed_to >= 0s
    and is_dated(standing, drill, reports, topic, area)
    and has_levels(standing, drill, topic)
    and standing.heard.highest == highest_heard(drill, lines, topic, area)
    and standing.turns == Turns {}
    and measures(standing.waits, ticks_until(drill, reports, lines, topic, area, standing.timed_to))
    and every time: Duration {
      if time >= standing.timed_to {
        standing.known.figure == latest_figure(drill.places, reports, topic, area, time)
          and standing.heard.figure == heard(drill, confirmed_by(lines, time), topic, area)
          and standing.heard.at == last_heard_at(drill, confirmed_by(lines, time), topic, area)
      }
    }
}

spec fn are_timed(areas: [Standing], drill: Drill, count: Int, lines: [Line], topic: Int) -> Bool {
  0 <= count <= drill.reports.size and every area, standing in areas {
    is_timed(standing, drill, drill.reports[..count], lines, topic, area)
  }
}

// Whether `areas` knows what the first `count` reports say, has heard these lines, and has the
// right waits for just those.
spec fn has_replayed(
  areas: [Standing],
  drill: Drill,
  topic: Int,
  count: Int,
  lines: [Line],
  now: Duration,
) -> Bool {
  are_timed(areas, drill, count, lines, topic) and every area, standing in areas {
    standing.known.figure == latest_figure(drill.places, drill.reports[..count], topic, area, now)
      and (if latest_report(drill.places, drill.reports[..count], topic, area, now)
          is some(latest) {
            drill.reports.get(standing.known.report) == latest
          })
      and standing.heard.figure == heard(drill, lines, topic, area)
      and standing.heard.at == last_heard_at(drill, lines, topic, area)
  }
}

// What a stretch of equal ticks, from `start` to the end, adds to each wait.
proof fn steady_stretch(ticks: [Tick], start: Int, tick: Tick) {
  require 0 <= start <= ticks.size
  require every index in start..ticks.size { ticks[index] == tick }

  spec before = ticks[..start]
  spec waited = if tick.is_waiting { ticks.size - start } else { 0 }
  claim total_wait(ticks) == total_wait(before) + waited
  claim first_wait(ticks) == first_wait(before) + if tick.has_heard { 0 } else { waited }
  claim understated_time(ticks)
    == understated_time(before) + if tick.is_understated { ticks.size - start } else { 0 }
  claim last_wait(ticks)
    == if tick.is_waiting or start == ticks.size { last_wait(before) + waited } else { 0 }
  claim longest_wait(ticks) == max(longest_wait(before), last_wait(ticks))

  if start < ticks.size { steady_stretch(ticks[..ticks.size - 1], start, tick) }
}

// The waits that a standing has at a later time, if nothing changes meanwhile.
spec fn waits_at(standing: Standing, time: Duration) -> Waits {
  (was, passed) = (standing.waits, time - standing.timed_to)
  if passed == 0s { return was }
  if standing.heard.figure == standing.known.figure { return Waits { ..was, current: 0s } }
  Waits {
    first: if standing.heard.at is none { was.first + passed } else { was.first },
    current: was.current + passed,
    longest: max(was.longest, was.current + passed),
    total: was.total + passed,
    understated: if standing.known.level > standing.heard.level {
      was.understated + passed
    } else {
      was.understated
    },
  }
}

spec fn has_waited_on(before: Standing, after: Standing) -> Bool {
  before.timed_to <= after.timed_to
    and after.waits == waits_at(before, after.timed_to)
    and has_dated_on(before, after)
}

proof fn time_passes(
  standing: Standing,
  time: Duration,
  drill: Drill,
  reports: [Report],
  lines: [Line],
  topic: Int,
  area: Int,
) {
  require is_timed(standing, drill, reports, lines, topic, area) and standing.timed_to <= time

  spec ticks = ticks_until(drill, reports, lines, topic, area, time)
  claim measures(waits_at(standing, time), ticks)

  spec start = standing.timed_to.micros()
  steady_stretch(ticks, start, Tick {
    is_waiting: standing.heard.figure != standing.known.figure,
    has_heard: standing.heard.at is not none,
    is_understated: standing.known.level > standing.heard.level,
  })
}

spec fn has_stopped(before: Standing, after: Standing, now: Duration) -> Bool {
  waits = waits_at(before, now)
  before.timed_to <= now
    and after.timed_to == now
    and has_dated_on(before, after)
    and (after.known, after.heard) == (before.known, before.heard)
    and after.waits
      == if before.heard.figure == before.known.figure {
        Waits { ..waits, current: 0s }
      } else {
        waits
      }
}

// Whether `after` is `before` once the report has arrived for it.
spec fn has_taken_report(before: Standing, after: Standing, drill: Drill, report: Report) -> Bool {
  has_waited_on(before, after)
    and after.timed_to == report.at
    and after.known.figure == report.figure
    and after.known.level == level_of(drill, report.topic, report.figure)
    and after.heard == before.heard
}

proof fn report_keeps_time(
  before: Standing,
  after: Standing,
  drill: Drill,
  index: Int,
  lines: [Line],
  topic: Int,
  area: Int,
) {
  require 0 <= index < drill.reports.size

  spec report = drill.reports[index]

  require is_timed(before, drill, drill.reports[..index], lines, topic, area)
  require if report.topic == topic and is_inside(drill.places, report.place, area) {
    has_taken_report(before, after, drill, report)
  } else {
    after == before
  }

  claim is_timed(after, drill, drill.reports[..index + 1], lines, topic, area)

  time_passes(before, after.timed_to, drill, drill.reports[..index], lines, topic, area)
  prove ticks_until(drill, drill.reports[..index + 1], lines, topic, area, after.timed_to)
    == ticks_until(drill, drill.reports[..index], lines, topic, area, after.timed_to)
}

// Whether `after` is `before` once it has heard the sentence.
spec fn has_taken_line(
  before: Standing,
  after: Standing,
  drill: Drill,
  sentence: Sentence,
  at: Duration,
) -> Bool {
  has_waited_on(before, after)
    and after.timed_to == at
    and after.known == before.known
    and after.heard.figure == stated(sentence.statement)
    and after.heard.level == level_of(drill, sentence.topic, after.heard.figure)
    and after.heard.highest == max(before.heard.highest, after.heard.level)
    and after.heard.at == at
}

proof fn line_keeps_time(
  before: Standing,
  after: Standing,
  drill: Drill,
  reports: [Report],
  lines: [Line],
  index: Int,
  topic: Int,
  area: Int,
) {
  require 0 <= index < lines.size

  spec line = lines[index]

  require is_timed(before, drill, reports, lines[..index], topic, area)
  require if line.outcome is :confirmed(at)
      and line.sentence.topic == topic
      and reaches(drill, line.sentence, area) {
    has_taken_line(before, after, drill, line.sentence, at)
  } else {
    after == before
  }

  claim is_timed(after, drill, reports, lines[..index + 1], topic, area)

  time_passes(before, after.timed_to, drill, reports, lines[..index], topic, area)
  prove every time: Duration {
    confirmed_by(lines[..index + 1], time)
      == confirmed_by(lines[..index], time)
        + if line.outcome is :confirmed(at) and at <= time { [line] } else { [] }
  }

  prove ticks_until(drill, reports, lines[..index + 1], topic, area, after.timed_to)
    == ticks_until(drill, reports, lines[..index], topic, area, after.timed_to)
}

proof fn report_keeps_all_timed(
  before: [Standing],
  after: [Standing],
  drill: Drill,
  index: Int,
  lines: [Line],
  topic: Int,
) {
  require 0 <= index < drill.reports.size and after.size == before.size

  spec report = drill.reports[index]

  require are_timed(before, drill, index, lines, topic)
  require every area, standing in after {
    if report.topic == topic and is_inside(drill.places, report.place, area) {
      has_taken_report(before[area], standing, drill, report)
    } else {
      standing == before[area]
    }
  }

  claim are_timed(after, drill, index + 1, lines, topic)

  prove every area in 0..after.size {
    is_timed(after[area], drill, drill.reports[..index + 1], lines, topic, area)
  } by {
    report_keeps_time(before[area], after[area], drill, index, lines, topic, area)
  }
}

proof fn line_keeps_all_timed(
  before: [Standing],
  after: [Standing],
  drill: Drill,
  count: Int,
  lines: [Line],
  index: Int,
  topic: Int,
) {
  require 0 <= index < lines.size and after.size == before.size

  spec line = lines[index]

  require are_timed(before, drill, count, lines[..index], topic)
  require every area, standing in after {
    if line.outcome is :confirmed(at)
        and line.sentence.topic == topic
        and reaches(drill, line.sentence, area) {
      has_taken_line(before[area], standing, drill, line.sentence, at)
    } else {
      standing == before[area]
    }
  }

  claim are_timed(after, drill, count, lines[..index + 1], topic)

  prove every area in 0..after.size {
    is_timed(after[area], drill, drill.reports[..count], lines[..index + 1], topic, area)
  } by {
    line_keeps_time(
      before[area],
      after[area],
      drill,
      drill.reports[..count],
      lines,
      index,
      topic,
      area,
    )
  }
}

proof fn later_reports_are_unknown(
  drill: Drill,
  arrived: Int,
  count: Int,
  topic: Int,
  area: Int,
  now: Duration,
) {
  require 0 <= arrived <= count <= drill.reports.size
  require if arrived < count { drill.reports[arrived].at > now }
  claim if arrived < count { drill.reports[count - 1].at > now }
  claim latest_figure(drill.places, drill.reports[..count], topic, area, now)
    == latest_figure(drill.places, drill.reports[..arrived], topic, area, now)
  claim latest_report(drill.places, drill.reports[..count], topic, area, now)
    == latest_report(drill.places, drill.reports[..arrived], topic, area, now)

  if arrived < count {
    later_reports_are_unknown(drill, arrived, count - 1, topic, area, now)
  }
}

proof fn stop_gives_waits(
  before: Standing,
  after: Standing,
  drill: Drill,
  arrived: Int,
  lines: [Line],
  topic: Int,
  area: Int,
  now: Duration,
) {
  require 0 <= arrived <= drill.reports.size
  require if arrived < drill.reports.size { drill.reports[arrived].at > now }
  require is_timed(before, drill, drill.reports[..arrived], lines, topic, area)
  require has_stopped(before, after, now)
  claim are_waits_of(after.waits, drill, lines, topic, area, now)

  spec so_far = drill.reports[..arrived]
  time_passes(before, now, drill, so_far, lines, topic, area)
  prove every time: Duration {
    if time <= now {
      latest_figure(drill.places, drill.reports, topic, area, time)
        == latest_figure(drill.places, so_far, topic, area, time)
    }
  } by {
    later_reports_are_unknown(drill, arrived, drill.reports.size, topic, area, time)
  }

  prove ticks_until(drill, drill.reports, lines, topic, area, now)
    == ticks_until(drill, so_far, lines, topic, area, now)
}

// `running` has taken in all that has happened by `now`, `stopped` has its waits brought up to
// then, and `areas` has the overtaken lines as well.
proof fn replay_is_right(
  running: [Standing],
  stopped: [Standing],
  areas: [Standing],
  drill: Drill,
  arrived: Int,
  lines: [Line],
  topic: Int,
  now: Duration,
) {
  require running.size == stopped.size == areas.size == drill.places.area_count()
  require has_replayed(running, drill, topic, arrived, lines, now)
  require arrived == drill.reports.size or drill.reports[arrived].at > now
  require every area in 0..areas.size {
    has_stopped(running[area], stopped[area], now)
      and has_noted_lines(stopped[area], areas[area], drill, lines, topic, area)
  }

  claim shows(areas, drill, lines, topic, now) and has_waits(areas, drill, lines, topic, now)

  prove every area in 0..areas.size {
    running[area].known.figure == known(drill, topic, area, now)
      and is_latest_report(running[area].known.report, drill, topic, area, now)
  } by {
    later_reports_are_unknown(drill, arrived, drill.reports.size, topic, area, now)
  }

  prove every area in 0..areas.size {
    are_waits_of(stopped[area].waits, drill, lines, topic, area, now)
  } by {
    stop_gives_waits(running[area], stopped[area], drill, arrived, lines, topic, area, now)
  }

  prove every area in 0..areas.size {
    is_last_change(stopped[area].last_change().at, drill, topic, area, now)
      and stopped[area].turns == Turns {}
      and has_levels(stopped[area], drill, topic)
      and stopped[area].heard.highest == highest_heard(drill, lines, topic, area)
  } by {
    stop_gives_last_change(running[area], stopped[area], drill, arrived, lines, topic, area, now)
  }

  // Once its last change is right, so is which of the overtaken lines were an area's turns.
  prove every area in 0..areas.size {
    (areas[area].turns.overtaken_at is not none)
        == has_overtaken_turn(drill, lines, topic, area, now)
      and is_steady_since(areas[area].turns.steady_since, drill, lines, topic, area, now)
      and areas[area].is_at_new_high() == is_at_new_high(drill, lines, topic, area, now)
  } by {
    turns_are_as_meant(stopped[area], areas[area], drill, lines, topic, area, now)
  }
}
