// Lists what there is to tell each area, with all that decides its place in its queue.
import ./board { Board }
import ./drill { Drill }
import ./line { Statement }
import ./queue { Queue, queue_for }
import ./standing { Standing }
import ./topic { Level, Topic }
import ./spec/meaning { is_urgent }

// Something to tell one area.
pub data Need {
  topic: Size,
  area: Size,
  statement: Statement,
  queue: Queue,
  topics_heard: Size,     // how many topics the area has been mentioned on, which only ranks news
  overdue: Duration,      // negative for a reminder that isn't due yet
  since_turn: Duration?,  // since the area last had a turn on this topic
  report: Size,           // the area's latest, whose source a line names
  changed_by: Size,       // the one that last changed its figure
  gravity: Level,
  is_at_new_high: Bool,
  is_easing: Bool,
}

pub fn Need.is_due(self) -> Bool { @queue is not :reminders or @overdue >= 0s }

pub fn Need.is_first_warning(self) -> Bool { @queue is :urgent and @statement is :news(_) }

pub fn Need.eases_warning(self) -> Bool { @queue is :urgent and @is_easing }

// A turn that leaves the area waiting sends it to the back of the queue. Otherwise one whose figure
// keeps changing would be first for ever.
pub fn Need.time_in_queue(self) -> Duration { min(@overdue, @since_turn else @overdue) }

// The lowest goes first in its queue.
pub fn Need.rank(self) -> (Int, Duration, Int) {
  (@topics_heard, 0s - @time_in_queue(), @changed_by)
}

// Whether its last turn put it behind a need that has been in the queue for this long.
pub fn Need.is_sent_back(self, time_in_queue: Duration) -> Bool {
  @since_turn is some(since_turn) and since_turn < time_in_queue
}

pub fn list_needs(drill: Drill, board: Board, now: Duration) -> List<Need> {
  proved require board.size == drill.topics.size
  claim are_all_needs(result, drill, board, now)

  topics_heard = List.filled_by(drill.places.area_count(), area => {
    board.count(areas => areas[area].heard.at is not none)
  })

  var needs = List<Need>()
  for topic, areas in board {
    for area, standing in areas {
      statement = standing.statement() else continue
      overdue = time_overdue(drill.topics[topic], standing, now) else continue
      queue = queue_for(drill.topics[topic].urgent is not none, statement)
      needs.push(Need {
        topic,
        area,
        statement,
        queue,
        topics_heard: if queue is :news { topics_heard[area] } else { 0 },
        overdue,
        since_turn: standing.turn_at().map(turn_at => now - turn_at),
        report: standing.known.report,
        changed_by: standing.last_change().report,
        gravity: standing.gravity(),
        is_at_new_high: standing.is_at_new_high(),
        is_easing: standing.is_easing(),
      })
    }
  }

  needs
}

// How long the area has been owed a sentence on this topic, or none if it never will be as things
// stand.
fn time_overdue(topic: Topic, standing: Standing, now: Duration) -> Duration? {
  if standing.is_waiting() { return standing.waits.current }
  now - (try standing.heard.at) - (try topic.urgent).repeat_after
}

pub spec fn describes(need: Need, drill: Drill, board: Board, now: Duration) -> Bool {
  need.topic < board.size == drill.topics.size
    and need.area < board[need.topic].size
    and board[need.topic][need.area].statement() == need.statement
    and need.queue == queue_for(is_urgent(drill, need.topic), need.statement)
    and time_overdue(drill.topics[need.topic], board[need.topic][need.area], now) == need.overdue
    and (need.since_turn is none) == (board[need.topic][need.area].turn_at() is none)
    and need.report == board[need.topic][need.area].known.report
    and need.gravity == board[need.topic][need.area].gravity()
    and need.is_at_new_high == board[need.topic][need.area].is_at_new_high()
    and need.is_easing == board[need.topic][need.area].is_easing()
    and if need.queue is :news {
      need.topics_heard == board.count(areas => areas.get(need.area)?.heard.at is not none)
        and (need.topics_heard == 0)
          == every areas in board { areas.get(need.area)?.heard.at is none }
    } else {
      need.topics_heard == 0
    }
}

pub spec fn are_all_needs(needs: [Need], drill: Drill, board: Board, now: Duration) -> Bool {
  board.size == drill.topics.size
    and (every need in needs { describes(need, drill, board, now) })
    and every topic, areas in board {
      every area, standing in areas {
        if standing.statement() is not none
            and time_overdue(drill.topics[topic], standing, now) is not none {
          any need in needs { need.topic == topic and need.area == area }
        }
      }
    }
}

pub spec fn Need.is_fresh_warning(self) -> Bool {
  @queue is :urgent and (@is_at_new_high or (@is_first_warning() and @since_turn is none))
}

// Whether leading with this would go ahead of a graver new high that's been mentioned no more.
pub spec fn Need.passes_new_high(self, other: Need) -> Bool {
  other.topic == @topic
    and other.is_at_new_high
    and other.gravity > @gravity
    and other.topics_heard <= @topics_heard
}
