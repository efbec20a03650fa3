// The words of NOTES.md's rules, defined for claims. None of this runs, and it's written without
// regard to how the code works things out.
import ./drill { Drill, Figure, Report }
import ./line { Line, Sentence, Statement }
import ./places { Places }

pub spec fn is_inside(places: Places, place: Int, area: Int) -> Bool {
  0 <= place < places.all.size and places.all[place].first_area <= area < places.all[place].end_area
}

// Whether the sentence names the area, or a region around it.
pub spec fn reaches(drill: Drill, sentence: Sentence, area: Int) -> Bool {
  any place in sentence.places { is_inside(drill.places, place, area) }
}

// The figure of the area's latest report, among those that have arrived by `now`.
pub spec fn known(drill: Drill, topic: Int, area: Int, now: Duration) -> Figure? {
  latest_figure(drill.places, drill.reports, topic, area, now)
}

pub spec fn latest_figure(
  places: Places,
  reports: [Report],
  topic: Int,
  area: Int,
  now: Duration,
) -> Figure? {
  last = reports.last() else return none
  if last.at <= now and last.topic == topic and is_inside(places, last.place, area) {
    return last.figure
  }

  latest_figure(places, reports[..reports.size - 1], topic, area, now)
}

// The figure that a statement gives as the present one.
pub spec fn stated(statement: Statement) -> Figure? {
  match statement {
    :news(figure) | :correction(_, figure) | :reminder(figure) => figure
    :withdrawal(_) => none
  }
}

// The figure in the last confirmed line that reached the area. No other line counts.
pub spec fn heard(drill: Drill, lines: [Line], topic: Int, area: Int) -> Figure? {
  last = lines.last() else return none
  if last.outcome is :confirmed(_)
      and last.sentence.topic == topic
      and reaches(drill, last.sentence, area) {
    return stated(last.sentence.statement)
  }

  heard(drill, lines[..lines.size - 1], topic, area)
}
