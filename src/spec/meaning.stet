// The words of NOTES.md's rules, defined for claims. None of this runs, and it's written without
// regard to how the code works things out.
import ../drill { Drill, Figure, Report }
import ../line { Line, Sentence, Statement }
import ../places { Places }

pub spec fn is_inside(places: Places, place: Int, area: Int) -> Bool {
  0 <= place < places.all.size and places.all[place].first_area <= area < places.all[place].end_area
}

// Whether the sentence names the area, or a region around it.
pub spec fn reaches(drill: Drill, sentence: Sentence, area: Int) -> Bool {
  any place in sentence.places { is_inside(drill.places, place, area) }
}

// Whether the report has arrived by `now`, and is about the area on this topic.
pub spec fn is_about(report: Report, places: Places, topic: Int, area: Int, now: Duration) -> Bool {
  report.at <= now and report.topic == topic and is_inside(places, report.place, area)
}

// The figure of the area's latest report, among those that have arrived by `now`.
pub spec fn known(drill: Drill, topic: Int, area: Int, now: Duration) -> Figure? {
  latest_figure(drill.places, drill.reports, topic, area, now)
}

pub spec fn latest_figure(
  places: Places,
  reports: [Report],
  topic: Int,
  area: Int,
  now: Duration,
) -> Figure? {
  last = reports.last() else return none
  if is_about(last, places, topic, area, now) { return last.figure }
  latest_figure(places, reports[..reports.size - 1], topic, area, now)
}

// The figure that a statement gives as the present one.
pub spec fn stated(statement: Statement) -> Figure? {
  match statement {
    :news(figure) | :correction(_, figure) | :reminder(figure) => figure
    :withdrawal(_) => none
  }
}

// The figure in the last confirmed line that reached the area. No other line counts.
pub spec fn heard(drill: Drill, lines: [Line], topic: Int, area: Int) -> Figure? {
  last = lines.last() else return none
  if last.outcome is :confirmed(_)
      and last.sentence.topic == topic
      and reaches(drill, last.sentence, area) {
    return stated(last.sentence.statement)
  }

  heard(drill, lines[..lines.size - 1], topic, area)
}

// When the last confirmed line that reached the area was confirmed.
pub spec fn last_heard_at(drill: Drill, lines: [Line], topic: Int, area: Int) -> Duration? {
  claim if result is none { heard(drill, lines, topic, area) is none }

  last = lines.last() else return none
  if last.outcome is :confirmed(at)
      and last.sentence.topic == topic
      and reaches(drill, last.sentence, area) {
    return at
  }

  last_heard_at(drill, lines[..lines.size - 1], topic, area)
}

// Whether a statement is true for an area: it gives the figure that's known, and it's right about
// what was heard. So only a correction or a withdrawal can contradict an earlier line.
pub spec fn is_true(statement: Statement, known_figure: Figure?, heard_figure: Figure?) -> Bool {
  stated(statement) == known_figure and match statement {
    :news(figure) => heard_figure is none or heard_figure == figure
    :reminder(figure) => heard_figure == figure
    :correction(previous, figure) => heard_figure == previous and previous != figure
    :withdrawal(previous) => heard_figure == previous
  }
}

pub spec fn is_true_throughout(
  drill: Drill,
  lines: [Line],
  sentence: Sentence,
  now: Duration,
) -> Bool {
  every area in 0..drill.places.area_count() {
    if reaches(drill, sentence, area) {
      is_true(
        sentence.statement,
        known(drill, sentence.topic, area, now),
        heard(drill, lines, sentence.topic, area),
      )
    }
  }
}

pub spec fn is_behind(drill: Drill, lines: [Line], topic: Int, area: Int, now: Duration) -> Bool {
  heard(drill, lines, topic, area) != known(drill, topic, area, now)
}

pub spec fn is_urgent(drill: Drill, topic: Int) -> Bool {
  0 <= topic < drill.topics.size and drill.topics[topic].urgent is not none
}

// Whether the area has an urgent instruction that still stands, and hasn't heard it for as long as
// the trainer allows.
pub spec fn is_repeat_due(
  drill: Drill,
  lines: [Line],
  topic: Int,
  area: Int,
  now: Duration,
) -> Bool {
  drill.topics.get(topic)?.urgent is some(urgent)
    and known(drill, topic, area, now) is not none
    and not is_behind(drill, lines, topic, area, now)
    and last_heard_at(drill, lines, topic, area) is some(at)
    and now - at >= urgent.repeat_after
}

pub spec fn is_owed(drill: Drill, lines: [Line], topic: Int, area: Int, now: Duration) -> Bool {
  is_behind(drill, lines, topic, area, now) or is_repeat_due(drill, lines, topic, area, now)
}

pub spec fn is_nothing_owed(drill: Drill, lines: [Line], now: Duration) -> Bool {
  every topic in 0..drill.topics.size {
    every area in 0..drill.places.area_count() { not is_owed(drill, lines, topic, area, now) }
  }
}

// Whether the sentence reaches an area that's behind on its topic.
pub spec fn tells_news(drill: Drill, lines: [Line], sentence: Sentence, now: Duration) -> Bool {
  any area in 0..drill.places.area_count() {
    reaches(drill, sentence, area) and is_behind(drill, lines, sentence.topic, area, now)
  }
}

// Whether the sentence reaches an area that's due a repeat on its topic.
pub spec fn gives_due_repeat(
  drill: Drill,
  lines: [Line],
  sentence: Sentence,
  now: Duration,
) -> Bool {
  any area in 0..drill.places.area_count() {
    reaches(drill, sentence, area) and is_repeat_due(drill, lines, sentence.topic, area, now)
  }
}

// A reminder is due in some area, and anything else brings some area up to date.
pub spec fn is_worth_saying(
  drill: Drill,
  lines: [Line],
  sentence: Sentence,
  now: Duration,
) -> Bool {
  if sentence.statement is :reminder(_) {
    gives_due_repeat(drill, lines, sentence, now)
  } else {
    tells_news(drill, lines, sentence, now)
  }
}

// The harm, put without `known`'s recursion: whatever earlier reports said, an area is only ever
// told the figure of the last report about it that has arrived.
pub proof fn only_the_last_report_is_told(
  drill: Drill,
  lines: [Line],
  sentence: Sentence,
  area: Int,
  now: Duration,
  last: Int,
) {
  require is_true_throughout(drill, lines, sentence, now)
  require 0 <= area < drill.places.area_count() and reaches(drill, sentence, area)
  require is_last_about(drill.places, drill.reports, last, sentence.topic, area, now)
  claim stated(sentence.statement) == drill.reports[last].figure
}

pub spec fn is_last_about(
  places: Places,
  reports: [Report],
  last: Int,
  topic: Int,
  area: Int,
  now: Duration,
) -> Bool {
  0 <= last < reports.size and every index in last..reports.size {
    (index == last) == is_about(reports[index], places, topic, area, now)
  }
}
