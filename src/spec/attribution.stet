// Whose source a line has to name, defined for claims. None of this runs.
import ../drill { Drill, Report }
import ../line { Line, Sentence }
import ../places { Places }
import ./fairness { turn_owed }
import ./meaning { is_about, is_true_throughout, latest_figure, reaches }
import ./waiting { tick_at }

// The area's latest report among those that have arrived by `now`, even if it only repeats a
// figure.
pub spec fn latest_report(
  places: Places,
  reports: [Report],
  topic: Int,
  area: Int,
  now: Duration,
) -> Report? {
  last = reports.last() else return none
  if is_about(last, places, topic, area, now) { return last }
  latest_report(places, reports[..reports.size - 1], topic, area, now)
}

// Whether the area's latest report, if it has one, is at this position in the drill's list.
pub spec fn is_latest_report(
  position: Int,
  drill: Drill,
  topic: Int,
  area: Int,
  now: Duration,
) -> Bool {
  opaque
  if latest_report(drill.places, drill.reports, topic, area, now) is some(latest) {
    drill.reports.get(position) == latest
  }
}

// If the sentence names a source, it's that of the latest report for every area under its names.
pub spec fn is_attributed(drill: Drill, sentence: Sentence, now: Duration) -> Bool {
  opaque
  every area in 0..drill.places.area_count() {
    if sentence.cited is some(cited)
        and reaches(drill, sentence, area)
        and latest_report(drill.places, drill.reports, sentence.topic, area, now) is some(latest) {
      drill.reports.get(cited) is some(report) and report.source == latest.source
    }
  }
}

spec fn differ_only_in_sources(a: [Report], b: [Report]) -> Bool {
  a.size == b.size
    and every index, report in a { b[index] == Report { ..report, source: b[index].source } }
}

// The harm: with the same lines said, other sources never leave an area owed another kind of line,
// such as a correction. Nor do they supersede a line, or make any moment count as a wait.
pub proof fn sources_cause_no_correction_or_wait(
  a: Drill,
  b: Drill,
  lines: [Line],
  open: Sentence,
  topic: Int,
  area: Int,
  now: Duration,
) {
  require a.places == b.places and a.topics == b.topics and a.figures == b.figures
  require differ_only_in_sources(a.reports, b.reports)
  claim turn_owed(a, lines, topic, area, now) == turn_owed(b, lines, topic, area, now)
  claim is_true_throughout(a, lines, open, now) == is_true_throughout(b, lines, open, now)
  claim tick_at(a, a.reports, lines, topic, area, now)
    == tick_at(b, b.reports, lines, topic, area, now)

  sources_change_no_figure(a.places, a.reports, b.reports)
}

proof fn sources_change_no_figure(places: Places, a: [Report], b: [Report]) {
  require differ_only_in_sources(a, b)
  claim every topic: Int {
    every area: Int {
      every now: Duration {
        latest_figure(places, a, topic, area, now) == latest_figure(places, b, topic, area, now)
      }
    }
  }

  if not a.is_empty() {
    sources_change_no_figure(places, a[..a.size - 1], b[..b.size - 1])
  }
}
