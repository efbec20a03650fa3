// Everything that an area is owed waits in one of four queues, one for each kind of line. The
// urgent queue goes first, and the others take turns, so that a stream of corrections can't keep an
// area from its news.
import ./drill { Drill }
import ./line { Line, Sentence, Statement }
import ./need { Need }
import ./spec/fairness { latest_turn }

// Among queues that haven't had a turn yet, this is the order.
pub type Queue = urgent | corrections | reminders | news

pub table queue_for(is_urgent: Bool, statement: Statement) -> Queue {
  _     | :reminder(_)                        => :reminders
  true  | _                                   => :urgent
  false | :correction(_, _) or :withdrawal(_) => :corrections
  false | :news(_)                            => :news
}

pub fn queue_of(drill: Drill, sentence: Sentence) -> Queue {
  queue_for(drill.topics[sentence.topic].urgent is not none, sentence.statement)
}

pub fn next_queue(drill: Drill, lines: [Line], ready: [Need]) -> Queue? {
  claim (result is none) == ready.is_empty()
  claim if result is some(chosen) { is_next_queue(chosen, drill, lines, ready) }

  waiting = Queue.all.filter(queue => ready.any(need => need.queue == queue))
  if waiting.has(:urgent) { return :urgent }
  waiting.min_by(queue => last_turn(drill, lines, queue))
}

// It's the urgent one if any need is in that. Otherwise its last turn was no later than that of any
// queue that's waiting.
pub spec fn is_next_queue(chosen: Queue, drill: Drill, lines: [Line], ready: [Need]) -> Bool {
  chosen is :urgent or every need in ready {
    need.queue is not :urgent
      and latest_turn(drill, lines, chosen) <= latest_turn(drill, lines, need.queue)
  }
}

// The position of the queue's last confirmed or overtaken line, or -1 if it has none.
fn last_turn(drill: Drill, lines: [Line], queue: Queue) -> Int {
  claim result == latest_turn(drill, lines, queue)

  lines.find_last_where(line => queue_of(drill, line.sentence) == queue and line.took_turn(drill))
    else -1
}
