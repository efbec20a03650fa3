// Compares what's known with what's been heard. Neither is stored: both are worked out from the
// drill's reports and the rehearsal's lines, so they can't drift from those.
import ./drill { Drill }
import ./line { Line, Sentence }
import ./standing { Standing }

// Where every area stands at one time, by topic and then by area.
pub type Board = List<List<Standing>>

// The lines have to be in order, and none may have been confirmed after `now`.
pub fn at(drill: Drill, lines: [Line], now: Duration) -> Board {
  List.filled_by(drill.topics.size, topic => replay(drill, lines, topic, now))
}

// Goes through one topic's reports and confirmed lines in order of time.
fn replay(drill: Drill, lines: [Line], topic: Int, now: Duration) -> List<Standing> {
  var areas = List.filled(drill.places.area_count(), Standing {}), arrived: Size = 0
  for line in lines {
    if line.outcome is :confirmed(heard_at) and line.sentence.topic == topic {
      if heard_at > now { panic("a line was confirmed in the future") }
      arrived = learn_reports(edit areas, drill, topic, arrived, heard_at)
      hear(edit areas, drill, line.sentence, heard_at)
    }
  }

  _ = learn_reports(edit areas, drill, topic, arrived, now)
  for edit area in areas { area.stop(now) }
  areas
}

// Applies the reports from position `from` on that have arrived by `until`. Returns the position of
// the first that hasn't.
fn learn_reports(
  edit areas: [Standing],
  drill: Drill,
  topic: Int,
  from: Size,
  until: Duration,
) -> Size {
  for index in from..drill.reports.size {
    report = drill.reports[index]
    if report.at > until { return index }
    if report.topic != topic { continue }
    place = drill.places.all[report.place]
    for area in place.first_area..place.end_area {
      areas[area].learn(report.figure, index, report.at)
    }
  }

  drill.reports.size
}

fn hear(edit areas: [Standing], drill: Drill, sentence: Sentence, heard_at: Duration) {
  figure = sentence.statement.figure()
  for named in sentence.places {
    place = drill.places.all[named]
    for area in place.first_area..place.end_area { areas[area].hear(figure, heard_at) }
  }
}
