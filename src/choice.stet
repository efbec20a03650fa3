// Chooses the announcer's next sentence.
//
// Everything that an area is owed waits in one of four queues. The urgent queue always goes first,
// and the others take turns, so that a stream of corrections can't keep an area from its news.
import ./board { Board }
import ./drill { Drill }
import ./grouping
import ./line { Line, Sentence, Statement }
import ./standing { Standing }
import ./topic { Topic }

// Among queues that haven't had a turn yet, this is the order.
pub type Queue = urgent | corrections | reminders | news

table queue_for(is_urgent: Bool, statement: Statement) -> Queue {
  _     | :reminder(_)                        => :reminders
  true  | _                                   => :urgent
  false | :correction(_, _) or :withdrawal(_) => :corrections
  false | :news(_)                            => :news
}

pub fn queue_of(drill: Drill, sentence: Sentence) -> Queue {
  queue_for(drill.topics[sentence.topic].urgent is not none, sentence.statement)
}

// Something to tell one area.
data Need {
  topic: Size,
  area: Size,
  statement: Statement,
  queue: Queue,
  topics_heard: Size,  // how many topics the area has been mentioned on, which only ranks news
  overdue: Duration,   // negative for a reminder that isn't due yet
  report: Size,
}

// The lowest goes first in its queue.
fn Need.rank(self) -> (Int, Duration, Int) { (@topics_heard, 0s - @overdue, @report) }

// Returns none if nothing is due. `board` has to be that of `lines` at `now`.
pub fn next_sentence(drill: Drill, lines: [Line], board: Board, now: Duration) -> Sentence? {
  needs = list_needs(drill, board, now)
  due = needs.filter(need => need.overdue >= 0s)
  queue = try next_queue(drill, lines, due)
  lead = due.filter(need => need.queue == queue).min_by(need => need.rank()) else {
    panic("the queue that was chosen is empty")
  }

  // This takes in reminders that aren't due yet, so that one instruction isn't repeated piecemeal.
  alike = needs.filter(need => need.topic == lead.topic and need.statement == lead.statement)
  wanted = [lead.area] + alike.sorted_by(need => need.rank()).map(need => need.area)
  places = grouping.name_areas(drill, board[lead.topic], lead.statement, wanted)
  Sentence { topic: lead.topic, statement: lead.statement, places }
}

fn next_queue(drill: Drill, lines: [Line], due: [Need]) -> Queue? {
  waiting = Queue.all.filter(queue => due.any(need => need.queue == queue))
  if waiting.has(:urgent) { return :urgent }
  waiting.min_by(queue => last_turn(drill, lines, queue))
}

// The position of the queue's last confirmed line, or -1 if it has none.
fn last_turn(drill: Drill, lines: [Line], queue: Queue) -> Int {
  lines.find_last_where(
    line => line.outcome is :confirmed(_) and queue_of(drill, line.sentence) == queue
  ) else -1
}

fn list_needs(drill: Drill, board: Board, now: Duration) -> List<Need> {
  topics_heard = List.filled_by(drill.places.area_count(), area => {
    board.count(areas => areas[area].heard_at is not none)
  })

  var needs = List<Need>()
  for topic, areas in board {
    for area, standing in areas {
      statement = standing.statement() else continue
      overdue = time_overdue(drill.topics[topic], standing, now) else continue
      queue = queue_for(drill.topics[topic].urgent is not none, statement)
      needs.push(Need {
        topic,
        area,
        statement,
        queue,
        topics_heard: if queue is :news { topics_heard[area] } else { 0 },
        overdue,
        report: standing.report,
      })
    }
  }

  needs
}

// How long the area has been owed a sentence on this topic, or none if it never will be as things
// stand.
fn time_overdue(topic: Topic, standing: Standing, now: Duration) -> Duration? {
  silence = standing.heard_at.map(heard_at => now - heard_at)
  if not standing.is_waiting() { return (try silence) - (try topic.urgent).repeat_after }

  // A line that was out of date by its end doesn't end the wait, but it does send the area to the
  // back of the queue. Otherwise one whose figure keeps changing would be first for ever.
  match silence {
    some(since_heard) => min(standing.waits.current, since_heard)
    none => standing.waits.current
  }
}
