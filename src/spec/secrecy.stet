// What an announcer may know of a drill, defined for claims. None of this runs.
import ../drill { Drill, Report }
import ./attribution { latest_report }
import ./gravity { level_of }
import ./meaning { known, latest_figure }

// `elapsed` is none until the rehearsal starts.
pub spec fn arrived_by(reports: [Report], elapsed: Duration?) -> [Report] {
  reports.filter(report => elapsed is some(now) and report.at <= now)
}

pub spec fn is_given(reports: [Report], figure: Int) -> Bool {
  any report in reports { report.figure is some(given) and given == figure }
}

// Whether two drills differ only in what's still to come: they may have any other reports after
// `elapsed`, and any other words for the figures that haven't been reported yet.
pub spec fn agree_so_far(a: Drill, b: Drill, elapsed: Duration?) -> Bool {
  arrived = arrived_by(a.reports, elapsed)
  a.title == b.title
    and a.places == b.places
    and a.topics == b.topics
    and a.name_list == b.name_list
    and arrived_by(b.reports, elapsed) == arrived
    and every report in arrived {
      if report.figure is some(figure) { a.figures.get(figure) == b.figures.get(figure) }
    }
}

// Whether `part` has all of the drill up to `elapsed`, and no trace of the rest.
pub spec fn is_so_far(part: Drill, drill: Drill, elapsed: Duration?) -> Bool {
  agree_so_far(part, drill, elapsed)
    and part.reports == arrived_by(drill.reports, elapsed)
    and has_only_figures_of(part.figures, part.reports)
}

pub spec fn has_only_figures_of(figures: [Text], reports: [Report]) -> Bool {
  (figures.is_empty() or is_given(reports, figures.size - 1))
    and (every report in reports {
      if report.figure is some(figure) { figure < figures.size }
    })
    and every figure, words in figures { words == "" or is_given(reports, figure) }
}

// The drill so far is the same whatever is still to come.
pub proof fn what_is_to_come_is_hidden(
  a: Drill,
  b: Drill,
  part_of_a: Drill,
  part_of_b: Drill,
  elapsed: Duration?,
) {
  require agree_so_far(a, b, elapsed)
  require is_so_far(part_of_a, a, elapsed) and is_so_far(part_of_b, b, elapsed)

  claim identical(part_of_a, part_of_b)

  // The rest is the same by definition, so this comes down to the two lists of figures.
  prove part_of_a.figures.size == part_of_b.figures.size

  // A figure that has been given has the same words in both, and any other is blank.
  prove every report in arrived_by(a.reports, elapsed) {
    if report.figure is some(figure) {
      part_of_a.figures.get(figure) == part_of_b.figures.get(figure)
    }
  }

  // So the lists are equal, item by item.
  prove every figure, words in part_of_a.figures { words == part_of_b.figures[figure] }
}

// Nothing else is lost, so what's proved of a line or a wait holds of the whole drill.
pub proof fn what_has_come_is_kept(
  drill: Drill,
  part: Drill,
  elapsed: Duration,
  topic: Int,
  area: Int,
  time: Duration,
) {
  require is_so_far(part, drill, elapsed) and time <= elapsed
  claim known(part, topic, area, time) == known(drill, topic, area, time)
  claim latest_report(part.places, part.reports, topic, area, time)
    == latest_report(drill.places, drill.reports, topic, area, time)
  claim every report in part.reports {
    level_of(part, topic, report.figure) == level_of(drill, topic, report.figure)
  }

  later_reports_change_nothing(drill, drill.reports, elapsed, topic, area, time)
}

proof fn later_reports_change_nothing(
  drill: Drill,
  reports: [Report],
  elapsed: Duration,
  topic: Int,
  area: Int,
  time: Duration,
) {
  require time <= elapsed
  claim latest_figure(drill.places, arrived_by(reports, elapsed), topic, area, time)
    == latest_figure(drill.places, reports, topic, area, time)
  claim latest_report(drill.places, arrived_by(reports, elapsed), topic, area, time)
    == latest_report(drill.places, reports, topic, area, time)
}
