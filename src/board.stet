// Compares what's known with what's been heard. Neither is stored: both are worked out from the
// drill's reports and the rehearsal's lines, so they can't drift from those.
part proofs/board, proofs/steady

import ./drill { Drill, Report }
import ./line { Line, Sentence }
import ./standing { Known, Standing, Waits }
import ./turns { Turns }
import ./spec/attribution { is_latest_report, latest_report }
import ./spec/fairness {
  has_overtaken_turn, has_stood_still, is_left_waiting_by, is_line_for, was_heard, was_overtaken,
}
import ./spec/gravity { is_at_new_high, level_given, level_of }
import ./spec/meaning { heard, is_inside, known, last_heard_at, latest_figure, reaches, stated }
import ./spec/waiting {
  Tick, are_waits_of, confirmed_by, first_wait, last_wait, longest_wait, ticks_until, total_wait,
  understated_time,
}

// Where every area stands at one time, by topic and then by area.
pub type Board = List<List<Standing>>

pub spec fn is_board_of(board: Board, drill: Drill, lines: [Line], now: Duration) -> Bool {
  board.size == drill.topics.size
    and every topic, areas in board { shows(areas, drill, lines, topic, now) }
}

// Whether `areas` has what each area knows and has heard of the topic, since when, and what
// overtaken lines have meant for it.
pub spec fn shows(
  areas: [Standing],
  drill: Drill,
  lines: [Line],
  topic: Int,
  now: Duration,
) -> Bool {
  areas.size == drill.places.area_count() and every area, standing in areas {
    standing.known.figure == known(drill, topic, area, now)
      and is_latest_report(standing.known.report, drill, topic, area, now)
      and standing.heard.figure == heard(drill, lines, topic, area)
      and standing.heard.at == last_heard_at(drill, lines, topic, area)
      and is_last_change(standing.last_change().at, drill, topic, area, now)
      and (standing.turns.overtaken_at is not none)
        == has_overtaken_turn(drill, lines, topic, area, now)
      and is_steady_since(standing.turns.steady_since, drill, lines, topic, area, now)
      and has_levels(standing, drill, topic)
      and standing.is_at_new_high() == is_at_new_high(drill, lines, topic, area, now)
  }
}

pub spec fn has_levels(standing: Standing, drill: Drill, topic: Int) -> Bool {
  standing.known.level == level_of(drill, topic, standing.known.figure)
    and standing.heard.level == level_of(drill, topic, standing.heard.figure)
    and standing.heard.level <= standing.heard.highest
}

// Whether the area's figure has stood still since `at`, and for no longer.
pub spec fn is_last_change(
  at: Duration,
  drill: Drill,
  topic: Int,
  area: Int,
  now: Duration,
) -> Bool {
  opaque
  every since: Duration {
    has_stood_still(drill, topic, area, since, now) == (at <= since)
  }
}

// Whether no line that has left the area waiting was offered before `since`.
pub spec fn is_steady_since(
  since: Duration?,
  drill: Drill,
  lines: [Line],
  topic: Int,
  area: Int,
  now: Duration,
) -> Bool {
  opaque
  every line in lines {
    if is_left_waiting_by(drill, lines, line, topic, area, now) {
      since is some(at) and at <= line.offered_at
    }
  }
}

// The lines have to be in order, and none may have been confirmed after `now`.
pub fn at(drill: Drill, lines: [Line], now: Duration) -> Board {
  claim is_board_of(result, drill, lines, now)
  claim every topic, areas in result { has_waits(areas, drill, lines, topic, now) }

  List.filled_by(drill.topics.size, topic => replay(drill, lines, topic, now))
}

// Whether `areas` has how long each area has waited for the topic.
pub spec fn has_waits(
  areas: [Standing],
  drill: Drill,
  lines: [Line],
  topic: Int,
  now: Duration,
) -> Bool {
  every area, standing in areas { are_waits_of(standing.waits, drill, lines, topic, area, now) }
}

// Goes through one topic's reports and confirmed lines in order of time. The overtaken lines come
// last, since what they mean for an area depends on when its figure last changed.
fn replay(drill: Drill, lines: [Line], topic: Int, now: Duration) -> List<Standing> {
  claim shows(result, drill, lines, topic, now)
  claim has_waits(result, drill, lines, topic, now)

  var areas = List.filled(drill.places.area_count(), Standing {})
  learned = hear_lines(edit areas, drill, lines, topic, now)
  arrived =
    learn_reports(edit areas, drill, topic, learned, now, proof_only(now), proof_only(lines))
  spec running = areas
  stop(edit areas, now)
  spec stopped = areas
  note_overtaken_lines(edit areas, drill, lines, topic)
  proof replay_is_right(running, stopped, areas, drill, arrived, lines, topic, now)
  areas
}

// Applies each confirmed line, after the reports that had arrived by then. Returns the position of
// the first report that's left.
fn hear_lines(
  edit areas: [Standing],
  drill: Drill,
  lines: [Line],
  topic: Int,
  now: Duration,
) -> Size {
  proved require every standing in areas { standing == Standing {} }
  claim has_replayed(areas, drill, topic, result, lines, now)

  var arrived: Size = 0
  for index, line in lines {
    invariant has_replayed(areas, drill, topic, arrived, lines[..index], now)

    if line.outcome is :confirmed(heard_at) and line.sentence.topic == topic {
      if heard_at > now { panic("a line was confirmed in the future") }
      arrived = learn_reports(
        edit areas,
        drill,
        topic,
        arrived,
        heard_at,
        proof_only(now),
        proof_only(lines[..index]),
      )
      spec before = areas
      hear(edit areas, drill, line.sentence, heard_at)
      proof line_keeps_all_timed(before, areas, drill, arrived, lines, index, topic)
    } else {
      proof line_keeps_all_timed(areas, areas, drill, arrived, lines, index, topic)
    }
  }

  arrived
}

// Applies the reports from position `from` on that have arrived by `until`. Returns the position of
// the first that hasn't.
fn learn_reports(
  edit areas: [Standing],
  drill: Drill,
  topic: Int,
  from: Size,
  until: Duration,
  now: ProofOnly<Duration>,
  said: ProofOnly<[Line]>,
) -> Size {
  proved require until <= now and has_replayed(areas, drill, topic, from, said, now)
  claim has_replayed(areas, drill, topic, result, said, now)
  claim result == drill.reports.size or drill.reports[result].at > until

  for index in from..drill.reports.size {
    // The waits are right for the reports before `index`.
    invariant are_timed(areas, drill, index, said, topic)

    report = drill.reports[index]
    if report.at > until { return index }
    spec before = areas
    if report.topic == topic { learn(edit areas, drill, index) }
    proof report_keeps_all_timed(before, areas, drill, index, said, topic)
  }

  drill.reports.size
}

fn learn(edit areas: [Standing], drill: Drill, index: Size) {
  claim every area, standing in areas {
    if is_inside(drill.places, drill.reports[index].place, area) {
      has_taken_report((old areas)[area], standing, drill, drill.reports[index])
        and standing.known.report == index
    } else {
      standing == (old areas)[area]
    }
  }

  report = drill.reports[index]
  place = drill.places.all[report.place]
  level = drill.level(report.topic, report.figure)
  latest = Known { figure: report.figure, level, report: index }
  for edit standing in areas[place.first_area..place.end_area] { standing.learn(latest, report.at) }
}

fn hear(edit areas: [Standing], drill: Drill, sentence: Sentence, heard_at: Duration) {
  claim every area, standing in areas {
    if reaches(drill, sentence, area) {
      has_taken_line((old areas)[area], standing, drill, sentence, heard_at)
    } else {
      standing == (old areas)[area]
    }
  }

  figure = sentence.statement.figure()
  level = drill.level(sentence.topic, figure)
  for named in sentence.places {
    place = drill.places.all[named]
    for area in place.first_area..place.end_area { areas[area].hear(figure, level, heard_at) }
  }
}

fn note_overtaken_lines(edit areas: [Standing], drill: Drill, lines: [Line], topic: Int) {
  claim every area, standing in areas {
    has_noted_lines((old areas)[area], standing, drill, lines, topic, area)
  }

  for index, line in lines {
    invariant every area, standing in areas {
      has_noted_lines((old areas)[area], standing, drill, lines[..index], topic, area)
    }

    if line.sentence.topic != topic { continue }
    overtaken_at = line.overtaken_at(drill) else continue
    note_overtaken_line(edit areas, drill, line, overtaken_at)
  }
}

fn note_overtaken_line(edit areas: [Standing], drill: Drill, line: Line, overtaken_at: Duration) {
  proved require line.outcome is :interrupted(_)
  claim every area, standing in areas {
    if reaches(drill, line.sentence, area) {
      has_noted_line((old areas)[area], standing, drill, line)
    } else {
      standing == (old areas)[area]
    }
  }

  level = drill.level(line.sentence.topic, line.sentence.statement.figure())
  for named in line.sentence.places {
    place = drill.places.all[named]
    for area in place.first_area..place.end_area {
      turns.note_overtaken(edit areas[area], line, level, overtaken_at)
    }
  }
}

fn stop(edit areas: [Standing], now: Duration) {
  claim every area, standing in areas { has_stopped((old areas)[area], standing, now) }

  for edit area in areas { area.stop(now) }
}
