// What it means for lines to take turns, defined for claims. Like meaning.stet, none of this runs,
// and it doesn't use the code's own way of sorting lines into queues.
import ../drill { Drill, Report }
import ../line { Line, Sentence }
import ../queue { Queue }
import ./meaning {
  heard, is_behind, is_inside, is_last_about, is_repeat_due, is_true_throughout, is_urgent, known,
  last_heard_at, latest_figure, reaches, stated,
}

// The queue whose turn the sentence uses.
pub spec fn turn_used(drill: Drill, sentence: Sentence) -> Queue {
  if sentence.statement is :reminder(_) { return :reminders }
  if is_urgent(drill, sentence.topic) { return :urgent }
  if sentence.statement is :news(_) { :news } else { :corrections }
}

// The queue that the area is waiting in, if it's owed anything on the topic.
pub spec fn turn_owed(drill: Drill, lines: [Line], topic: Int, area: Int, now: Duration) -> Queue? {
  if is_repeat_due(drill, lines, topic, area, now) { return :reminders }
  if not is_behind(drill, lines, topic, area, now) { return none }
  if is_urgent(drill, topic) { return :urgent }
  if heard(drill, lines, topic, area) is none { :news } else { :corrections }
}

pub spec fn is_anyone_in(queue: Queue, drill: Drill, lines: [Line], now: Duration) -> Bool {
  any topic in 0..drill.topics.size {
    any area in 0..drill.places.area_count() { turn_owed(drill, lines, topic, area, now) == queue }
  }
}

// Whether the report and the sentence are both about the area, on one topic.
pub spec fn concerns(drill: Drill, report: Report, sentence: Sentence, area: Int) -> Bool {
  report.topic == sentence.topic
    and is_inside(drill.places, report.place, area)
    and reaches(drill, sentence, area)
}

// Whether the report at `index` gives some area of the sentence another figure, and isn't
// overridden there at the same instant.
pub spec fn contradicts(drill: Drill, index: Int, sentence: Sentence) -> Bool {
  report = drill.reports.get(index) else return false
  report.figure != stated(sentence.statement) and any area: Int {
    concerns(drill, report, sentence, area) and every later in index + 1..drill.reports.size {
      if drill.reports[later].at == report.at {
        not concerns(drill, drill.reports[later], sentence, area)
      }
    }
  }
}

// Whether the line was interrupted after such a report arrived while it was open.
pub spec fn was_overtaken(drill: Drill, line: Line) -> Bool {
  opaque
  line.outcome is :interrupted(at) and any index, report in drill.reports {
    line.offered_at < report.at <= at and contradicts(drill, index, line.sentence)
  }
}

pub spec fn took_a_turn(drill: Drill, line: Line) -> Bool {
  line.outcome is :confirmed(_) or was_overtaken(drill, line)
}

pub spec fn was_turn_of(queue: Queue, drill: Drill, line: Line) -> Bool {
  took_a_turn(drill, line) and turn_used(drill, line.sentence) == queue
}

// The position of the last line that used the queue's turn, or -1 if none has.
pub spec fn latest_turn(drill: Drill, lines: [Line], queue: Queue) -> Int {
  claim result == -1 or (0 <= result < lines.size and was_turn_of(queue, drill, lines[result]))
  claim every index, line in lines {
    if was_turn_of(queue, drill, line) { index <= result }
  }

  lines.find_last_where(line => was_turn_of(queue, drill, line)) else -1
}

// Urgent news apart, no queue gets two turns without one between them for each that's waiting.
pub spec fn is_in_turn(drill: Drill, lines: [Line], sentence: Sentence, now: Duration) -> Bool {
  used = turn_used(drill, sentence)
  used is :urgent or every waiting: Queue {
    if waiting != used and waiting is not :urgent and is_anyone_in(waiting, drill, lines, now) {
      every earlier in 0..lines.size {
        if was_turn_of(used, drill, lines[earlier]) {
          any later in earlier..lines.size { was_turn_of(waiting, drill, lines[later]) }
        }
      }
    }
  }
}

// Whether the area is owed ordinary news, and no line has reached it yet on any topic.
pub spec fn awaits_first_news(drill: Drill, lines: [Line], area: Int, now: Duration) -> Bool {
  (every topic in 0..drill.topics.size { last_heard_at(drill, lines, topic, area) is none })
    and any topic in 0..drill.topics.size { turn_owed(drill, lines, topic, area, now) == :news }
}

// Whether the area's figure has been the same at every moment from `since` to `now`. A rehearsal
// has no time before zero.
pub spec fn has_stood_still(
  drill: Drill,
  topic: Int,
  area: Int,
  since: Duration,
  now: Duration,
) -> Bool {
  since >= 0s and every time: Duration {
    if since <= time <= now {
      known(drill, topic, area, time) == known(drill, topic, area, now)
    }
  }
}

pub spec fn is_line_for(drill: Drill, line: Line, topic: Int, area: Int) -> Bool {
  line.sentence.topic == topic and reaches(drill, line.sentence, area)
}

pub spec fn was_heard(drill: Drill, line: Line, topic: Int, area: Int) -> Bool {
  is_line_for(drill, line, topic, area) and line.outcome is :confirmed(_)
}

// Whether the line was overtaken, and counts as the area's turn since its own figure has changed.
pub spec fn was_overtaken_turn_for(
  drill: Drill,
  line: Line,
  topic: Int,
  area: Int,
  now: Duration,
) -> Bool {
  is_line_for(drill, line, topic, area)
    and was_overtaken(drill, line)
    and not has_stood_still(drill, topic, area, line.offered_at, now)
}

pub spec fn was_turn_for(drill: Drill, line: Line, topic: Int, area: Int, now: Duration) -> Bool {
  was_heard(drill, line, topic, area) or was_overtaken_turn_for(drill, line, topic, area, now)
}

// Whether the line was overtaken, though the area's own figure has stood still.
pub spec fn is_steady_in(drill: Drill, line: Line, topic: Int, area: Int, now: Duration) -> Bool {
  is_line_for(drill, line, topic, area)
    and was_overtaken(drill, line)
    and has_stood_still(drill, topic, area, line.offered_at, now)
}

pub spec fn has_overtaken_turn(
  drill: Drill,
  lines: [Line],
  topic: Int,
  area: Int,
  now: Duration,
) -> Bool {
  any line in lines { was_overtaken_turn_for(drill, line, topic, area, now) }
}

// Whether it awaits its first news, and is owed some on a topic where it has had no turn.
pub spec fn awaits_first_turn(drill: Drill, lines: [Line], area: Int, now: Duration) -> Bool {
  awaits_first_news(drill, lines, area, now) and any topic in 0..drill.topics.size {
    turn_owed(drill, lines, topic, area, now) == :news
      and not has_overtaken_turn(drill, lines, topic, area, now)
  }
}

// While any area awaits its first turn, each turn for news goes to one that awaits its first news.
pub spec fn puts_unmentioned_first(
  drill: Drill,
  lines: [Line],
  sentence: Sentence,
  now: Duration,
) -> Bool {
  areas = drill.places.area_count()
  if turn_used(drill, sentence) is :news
      and any area in 0..areas { awaits_first_turn(drill, lines, area, now) } {
    any area in 0..areas {
      reaches(drill, sentence, area) and awaits_first_news(drill, lines, area, now)
    }
  }
}

// Whether the area is steady in the line, and has heard nothing on the topic since.
pub spec fn is_left_waiting_by(
  drill: Drill,
  lines: [Line],
  line: Line,
  topic: Int,
  area: Int,
  now: Duration,
) -> Bool {
  is_steady_in(drill, line, topic, area, now)
    and if last_heard_at(drill, lines, topic, area) is some(at) { at <= line.offered_at }
}

// An area that a line left waiting shares the sentence with none whose figure has changed since.
pub spec fn shields_steady_areas(
  drill: Drill,
  lines: [Line],
  sentence: Sentence,
  now: Duration,
) -> Bool {
  every area in 0..drill.places.area_count() {
    every other in 0..drill.places.area_count() {
      every line in lines {
        if reaches(drill, sentence, area)
            and reaches(drill, sentence, other)
            and is_left_waiting_by(drill, lines, line, sentence.topic, area, now) {
          has_stood_still(drill, sentence.topic, other, line.offered_at, now)
        }
      }
    }
  }
}

// The position of the last line on the topic that took a turn.
pub spec fn latest_turn_on(drill: Drill, lines: [Line], topic: Int) -> Int? {
  lines.find_last_where(line => line.sentence.topic == topic and took_a_turn(drill, line))
}

// Whether the area is steady in both of the last two lines on the topic that took a turn.
pub spec fn is_twice_steady(
  drill: Drill,
  lines: [Line],
  topic: Int,
  area: Int,
  now: Duration,
) -> Bool {
  last = latest_turn_on(drill, lines, topic) else return false
  previous = latest_turn_on(drill, lines[..last], topic) else return false
  is_steady_in(drill, lines[last], topic, area, now)
    and is_steady_in(drill, lines[previous], topic, area, now)
}

pub spec fn reaches_only(drill: Drill, sentence: Sentence, area: Int) -> Bool {
  every other: Int { reaches(drill, sentence, other) == (other == area) }
}

// The harm: no neighbour spoils a line that reaches only one area. If that area's figure is still
// the line's whenever it's open, the line isn't overtaken.
pub proof fn no_neighbour_spoils_a_line_for_one(drill: Drill, line: Line, area: Int, at: Duration) {
  require reaches_only(drill, line.sentence, area) and line.outcome == :interrupted(at)
  require every time: Duration {
    if line.offered_at < time <= at {
      known(drill, line.sentence.topic, area, time) == stated(line.sentence.statement)
    }
  }

  claim not was_overtaken(drill, line)

  if was_overtaken(drill, line) { an_overtaken_line_was_superseded(drill, line, at) }
}

// The harm: no neighbour supersedes two of the lines that a steady area is waiting for, so the area
// runs out of neighbours that could. The neighbour's figure changed while `spoiled` was open.
pub proof fn no_neighbour_spoils_two_lines(
  drill: Drill,
  lines: [Line],
  spoiled: Line,
  changed_at: Duration,
  area: Int,
  neighbour: Int,
  sentence: Sentence,
  now: Duration,
) {
  spec topic = sentence.topic

  require 0 <= area < drill.places.area_count() and 0 <= neighbour < drill.places.area_count()
  require lines.has(spoiled) and is_left_waiting_by(drill, lines, spoiled, topic, area, now)
  require spoiled.offered_at <= changed_at <= now
  require known(drill, topic, neighbour, changed_at)
    != known(drill, topic, neighbour, spoiled.offered_at)
  require shields_steady_areas(drill, lines, sentence, now)

  claim not (reaches(drill, sentence, area) and reaches(drill, sentence, neighbour))
}

// The harm: reminders can't hold off corrections or news, and nor can either of those hold off the
// rest. Urgent news apart, if three lines are confirmed or overtaken while a queue is waiting, it
// has had a turn.
pub proof fn no_queue_waits_for_three_lines(
  drill: Drill,
  lines: [Line],
  waiting: Queue,
  first: Int,
  second: Int,
  third: Int,
) {
  require 0 <= first < second < third < lines.size and waiting is not :urgent
  require was_chosen_while(waiting, drill, lines, first)
  require was_chosen_while(waiting, drill, lines, second)
  require was_chosen_while(waiting, drill, lines, third)
  claim any index in first..=third { was_turn_of(waiting, drill, lines[index]) }
}

// Whether a line that took a turn, other than urgent news, was chosen while the queue was waiting.
spec fn was_chosen_while(waiting: Queue, drill: Drill, lines: [Line], index: Int) -> Bool {
  line = lines.get(index) else return false
  took_a_turn(drill, line)
    and turn_used(drill, line.sentence) is not :urgent
    and is_anyone_in(waiting, drill, lines[..index], line.offered_at)
    and is_in_turn(drill, lines[..index], line.sentence, line.offered_at)
}

// The harm: reports that change faster than they can be read can't keep the turn for one queue. If
// the prompter could show a line as superseded at any time, it takes a turn whatever its verdict.
pub proof fn a_superseded_line_takes_its_turn(
  drill: Drill,
  earlier: [Line],
  line: Line,
  superseded_at: Duration,
) {
  require is_true_throughout(drill, earlier, line.sentence, line.offered_at)
  require not is_true_throughout(drill, earlier, line.sentence, superseded_at)
  require match line.outcome {
    :open => false
    :confirmed(at) | :interrupted(at) => line.offered_at <= superseded_at <= at
  }

  claim took_a_turn(drill, line)

  spec topic = line.sentence.topic
  prove every area in 0..drill.places.area_count() {
    if reaches(drill, line.sentence, area)
        and known(drill, topic, area, line.offered_at) != known(drill, topic, area, superseded_at) {
      any index, report in drill.reports {
        line.offered_at < report.at <= superseded_at and contradicts(drill, index, line.sentence)
      }
    }
  } by {
    a_change_has_a_report(drill, drill.reports, topic, area, line.offered_at, superseded_at)
  }
}

// The harm: a line that stayed true can't be overtaken, or breaking it off would give up its kind's
// turn again and again while its areas kept their place.
pub proof fn an_overtaken_line_was_superseded(drill: Drill, line: Line, at: Duration) {
  require line.outcome == :interrupted(at) and was_overtaken(drill, line)
  claim any area: Int {
    reaches(drill, line.sentence, area) and any time: Duration {
      line.offered_at < time <= at
        and known(drill, line.sentence.topic, area, time) != stated(line.sentence.statement)
    }
  }
}

proof fn a_change_has_a_report(
  drill: Drill,
  reports: [Report],
  topic: Int,
  area: Int,
  start: Duration,
  end: Duration,
) {
  require start <= end

  spec figure = latest_figure(drill.places, reports, topic, area, end)
  claim figure == latest_figure(drill.places, reports, topic, area, start)
    or any index, report in reports {
      start < report.at
        and report.figure == figure
        and is_last_about(drill.places, reports, index, topic, area, end)
    }

  if not reports.is_empty() {
    a_change_has_a_report(drill, reports[..reports.size - 1], topic, area, start, end)
  }
}
