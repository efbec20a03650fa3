// Whose source a line has to name, defined for claims. None of this runs.
import ./drill { Drill, Report }
import ./line { Sentence }
import ./meaning { is_inside, reaches }
import ./places { Places }

// The area's latest report among those that have arrived by `now`, even if it only repeats a
// figure.
pub spec fn latest_report(
  places: Places,
  reports: [Report],
  topic: Int,
  area: Int,
  now: Duration,
) -> Report? {
  last = reports.last() else return none
  if last.at <= now and last.topic == topic and is_inside(places, last.place, area) { return last }
  latest_report(places, reports[..reports.size - 1], topic, area, now)
}

// Whether the area's latest report, if it has one, is at this position in the drill's list.
pub spec fn is_latest_report(
  position: Int,
  drill: Drill,
  topic: Int,
  area: Int,
  now: Duration,
) -> Bool {
  opaque
  if latest_report(drill.places, drill.reports, topic, area, now) is some(latest) {
    drill.reports.get(position) == latest
  }
}

// If the sentence names a source, it's that of the latest report for every area under its names.
pub spec fn is_attributed(drill: Drill, sentence: Sentence, now: Duration) -> Bool {
  opaque
  every area in 0..drill.places.area_count() {
    if sentence.cited is some(cited)
        and reaches(drill, sentence, area)
        and latest_report(drill.places, drill.reports, sentence.topic, area, now) is some(latest) {
      drill.reports.get(cited) is some(report) and report.source == latest.source
    }
  }
}
