// What an area's waits mean, defined for claims. The rehearsal is cut into microseconds, which is
// as fine as a Duration goes, and the waits are counts of those. None of this runs.
import ../drill { Drill, Report }
import ../line { Line }
import ../standing { Waits }
import ./gravity { level_of }
import ./meaning { heard, is_behind, last_heard_at, latest_figure }

// How one microsecond went for an area, on one topic.
pub data Tick { is_waiting: Bool, has_heard: Bool, is_understated: Bool }

pub spec fn confirmed_by(lines: [Line], time: Duration) -> [Line] {
  lines.filter(line => line.outcome is :confirmed(at) and at <= time)
}

pub spec fn tick_at(
  drill: Drill,
  reports: [Report],
  lines: [Line],
  topic: Int,
  area: Int,
  time: Duration,
) -> Tick {
  said = confirmed_by(lines, time)
  (told, latest) =
    (heard(drill, said, topic, area), latest_figure(drill.places, reports, topic, area, time))
  Tick {
    is_waiting: told != latest,
    has_heard: last_heard_at(drill, said, topic, area) is not none,
    is_understated: level_of(drill, topic, latest) > level_of(drill, topic, told),
  }
}

// Every microsecond from the start of the rehearsal up to `end`.
pub spec fn ticks_until(
  drill: Drill,
  reports: [Report],
  lines: [Line],
  topic: Int,
  area: Int,
  end: Duration,
) -> [Tick] {
  range_list(0, end.micros())
    .map(micros => tick_at(drill, reports, lines, topic, area, micros * 1us))
}

pub spec fn total_wait(ticks: [Tick]) -> Int { ticks.count(tick => tick.is_waiting) }

pub spec fn first_wait(ticks: [Tick]) -> Int {
  ticks.count(tick => tick.is_waiting and not tick.has_heard)
}

pub spec fn understated_time(ticks: [Tick]) -> Int { ticks.count(tick => tick.is_understated) }

// The unbroken wait that the ticks end with.
pub spec fn last_wait(ticks: [Tick]) -> Int {
  claim 0 <= result <= total_wait(ticks)

  last = ticks.last() else return 0
  if last.is_waiting { last_wait(ticks[..ticks.size - 1]) + 1 } else { 0 }
}

pub spec fn longest_wait(ticks: [Tick]) -> Int {
  claim last_wait(ticks) <= result <= total_wait(ticks)

  if ticks.is_empty() { return 0 }
  max(longest_wait(ticks[..ticks.size - 1]), last_wait(ticks))
}

// Whether these are the area's waits at `now`.
pub spec fn are_waits_of(
  waits: Waits,
  drill: Drill,
  lines: [Line],
  topic: Int,
  area: Int,
  now: Duration,
) -> Bool {
  ticks = ticks_until(drill, drill.reports, lines, topic, area, now)
  is_waiting = tick_at(drill, drill.reports, lines, topic, area, now).is_waiting
  waits.total.micros() == total_wait(ticks)
    and waits.first.micros() == first_wait(ticks)
    and waits.longest.micros() == longest_wait(ticks)
    and waits.understated.micros() == understated_time(ticks)
    and waits.current.micros() == if is_waiting { last_wait(ticks) } else { 0 }
}

// The harm: an area that went without its news from `start` to `end` is never shown a shorter wait,
// and nor is any area shown to have waited for longer than the rehearsal has run.
pub proof fn no_wait_is_understated(
  waits: Waits,
  drill: Drill,
  lines: [Line],
  topic: Int,
  area: Int,
  start: Duration,
  end: Duration,
  now: Duration,
) {
  require are_waits_of(waits, drill, lines, topic, area, now) and 0s <= start <= end <= now
  require every time: Duration {
    if start <= time < end {
      is_behind(drill, confirmed_by(lines, time), topic, area, time)
    }
  }

  claim end - start <= waits.longest <= waits.total <= now

  longest_covers(
    ticks_until(drill, drill.reports, lines, topic, area, now),
    start.micros(),
    end.micros(),
  )
}

// The harm: the debrief never shows listeners as misled for longer than they waited.
pub proof fn understated_time_is_part_of_the_wait(
  waits: Waits,
  drill: Drill,
  lines: [Line],
  topic: Int,
  area: Int,
  now: Duration,
) {
  require are_waits_of(waits, drill, lines, topic, area, now)
  claim 0s <= waits.understated <= waits.total
}

proof fn longest_covers(ticks: [Tick], start: Int, end: Int) {
  require 0 <= start <= end <= ticks.size and every index in start..end { ticks[index].is_waiting }
  claim longest_wait(ticks) >= end - start
  claim if end == ticks.size { last_wait(ticks) >= end - start }

  if start < end {
    longest_covers(ticks[..ticks.size - 1], start, min(end, ticks.size - 1))
  }
}
