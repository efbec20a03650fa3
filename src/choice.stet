// Chooses the announcer's next sentence.
//
// Everything that an area is owed waits in one of four queues. The urgent queue goes first, and the
// others take turns, so that a stream of corrections can't keep an area from its news. Nor can a
// stream of changes to a warning, since each area's third in a row waits for an ordinary line,
// unless it's a new high.
//
// Whoever is first in the queue picks the topic, though a warning's withdrawal or fall gives way to
// a fresh warning. If the topic has a scale, a graver area may then lead.
import ./board { Board, is_board_of, shows }
import ./drill { Drill }
import ./grouping
import ./line { Line, Sentence, Statement }
import ./standing { Standing }
import ./topic { Level, Topic }
import ./turns
import ./urgent_run
import ./spec/attribution { is_attributed }
import ./spec/fairness {
  awaits_first_news, awaits_first_turn, is_anyone_in, is_in_turn, puts_unmentioned_first, turn_owed,
  turn_used, latest_turn, shields_steady_areas, is_twice_steady, reaches_only,
}
import ./spec/gravity { gravity_of, is_at_new_high, puts_new_highs_first, topics_mentioned }
import ./spec/meaning {
  heard, is_worth_saying, is_nothing_owed, is_true_throughout, is_urgent, reaches,
}
import ./spec/urgency {
  goes_first, heeds_urgency, is_first_warning_owed, is_ordinary_line_owed, is_urgent_line_ready,
  urgent_turns, warns_before_easing,
}

// Among queues that haven't had a turn yet, this is the order.
pub type Queue = urgent | corrections | reminders | news

table queue_for(is_urgent: Bool, statement: Statement) -> Queue {
  _     | :reminder(_)                        => :reminders
  true  | _                                   => :urgent
  false | :correction(_, _) or :withdrawal(_) => :corrections
  false | :news(_)                            => :news
}

pub fn queue_of(drill: Drill, sentence: Sentence) -> Queue {
  queue_for(drill.topics[sentence.topic].urgent is not none, sentence.statement)
}

// Something to tell one area.
data Need {
  topic: Size,
  area: Size,
  statement: Statement,
  queue: Queue,
  topics_heard: Size,     // how many topics the area has been mentioned on, which only ranks news
  overdue: Duration,      // negative for a reminder that isn't due yet
  since_turn: Duration?,  // since the area last had a turn on this topic
  report: Size,           // the area's latest, whose source a line names
  changed_by: Size,       // the one that last changed its figure
  gravity: Level,
  is_at_new_high: Bool,
  is_easing: Bool,
}

fn Need.is_first_warning(self) -> Bool { @queue is :urgent and @statement is :news(_) }

fn Need.eases_warning(self) -> Bool { @queue is :urgent and @is_easing }

spec fn Need.is_fresh_warning(self) -> Bool {
  @queue is :urgent and (@is_at_new_high or (@is_first_warning() and @since_turn is none))
}

// A turn that leaves the area waiting sends it to the back of the queue. Otherwise one whose figure
// keeps changing would be first for ever.
fn Need.time_in_queue(self) -> Duration { min(@overdue, @since_turn else @overdue) }

// The lowest goes first in its queue.
fn Need.rank(self) -> (Int, Duration, Int) { (@topics_heard, 0s - @time_in_queue(), @changed_by) }

// Whether its last turn put it behind a need that has been in the queue for this long.
fn Need.is_behind(self, time_in_queue: Duration) -> Bool {
  @since_turn is some(since_turn) and since_turn < time_in_queue
}

fn longest_in_queue(queued: [Need]) -> Duration {
  queued.map(need => need.time_in_queue()).max() else panic("the queue is empty")
}

// Whatever its rank, no need gets a second turn ahead of one that was waiting before its first.
fn first_in_queue(queued: [Need]) -> Need {
  claim queued.has(result)
  claim every need in queued {
    if need.since_turn is none { result.topics_heard <= need.topics_heard }
  }

  longest = longest_in_queue(queued)
  queued.filter(need => not need.is_behind(longest)).min_by(need => need.rank())
    else panic("the longest in the queue has had no turn since it joined")
}

// The need that picks the topic. If the first in the queue lifts or lowers a warning, that's the
// first new high or first warning instead. Apart from new highs, which run out, none gets a second
// turn ahead of a need that's waiting, so the all-clear's turn still comes.
fn past_easing(queued: [Need], first: Need) -> Need {
  proved require queued.has(first)
  claim queued.has(result) and if first.queue is not :urgent { result == first }
  claim result == first
    or result.is_at_new_high
    or (result.is_first_warning()
      and every need in queued { not result.is_behind(need.time_in_queue()) })

  claim if first.eases_warning() and any need in queued { need.is_fresh_warning() } {
    result.is_at_new_high or result.is_first_warning()
  }

  if not first.eases_warning() { return first }
  longest = longest_in_queue(queued)
  warnings = queued.filter(need => {
    need.is_at_new_high or (need.is_first_warning() and not need.is_behind(longest))
  })

  if warnings.is_empty() { first } else { first_in_queue(warnings) }
}

// Whether leading with this would go ahead of a graver new high that's been mentioned no more.
spec fn Need.passes_new_high(self, other: Need) -> Bool {
  other.topic == @topic
    and other.is_at_new_high
    and other.gravity > @gravity
    and other.topics_heard <= @topics_heard
}

// Passes the lead from the need that was picked to the gravest need on its topic that may take it.
// Only a new high gets a second turn ahead of a need that's waiting, and a scale has few of those,
// so a mild need's turn still comes.
fn gravest_lead(queued: [Need], first: Need) -> Need {
  proved require queued.has(first)
  claim queued.has(result) and result.topics_heard <= first.topics_heard
  claim result == first or result.gravity > first.gravity
  claim every need in queued { not result.passes_new_high(need) }
  claim if result != first and not result.is_at_new_high {
    every need in queued { not result.is_behind(need.time_in_queue()) }
  }

  longest = longest_in_queue(queued)
  graver = queued.filter(need => {
    need.topic == first.topic
      and need.gravity > first.gravity
      and need.topics_heard <= first.topics_heard
      and (need.is_at_new_high or not need.is_behind(longest))
  })

  gravest = graver.map(need => need.gravity).max() else return first
  first_in_queue(graver.filter(need => need.gravity == gravest))
}

// Returns none if nothing is due.
pub fn next_sentence(drill: Drill, lines: [Line], board: Board, now: Duration) -> Sentence? {
  proved require is_board_of(board, drill, lines, now)
  claim if result is none { is_nothing_owed(drill, lines, now) }
  claim if result is some(sentence) {
    is_true_throughout(drill, lines, sentence, now) and is_worth_saying(drill, lines, sentence, now)
  }

  claim if result is some(sentence) {
    is_in_turn(drill, lines, sentence, now) and puts_unmentioned_first(drill, lines, sentence, now)
  }

  claim if result is some(sentence) { heeds_urgency(drill, lines, sentence, now) }
  claim if result is some(sentence) { warns_before_easing(drill, lines, sentence, now) }
  claim if result is some(sentence) { shields_steady_areas(drill, lines, sentence, now) }
  claim if result is some(sentence) { puts_new_highs_first(drill, lines, sentence, now) }
  claim if result is some(sentence) { is_attributed(drill, sentence, now) }

  needs = list_needs(drill, board, now)
  due = ready_needs(drill, lines, board, needs, proof_only(now))
  queue = try next_queue(drill, lines, due)
  queued = due.filter(need => need.queue == queue)
  lead = gravest_lead(queued, past_easing(queued, first_in_queue(queued)))

  // No queue that's waiting has gone longer without a turn, which is why the line is in turn.
  prove every waiting: Queue {
    if queue is not :urgent
        and waiting is not :urgent
        and is_anyone_in(waiting, drill, lines, now) {
      latest_turn(drill, lines, queue) <= latest_turn(drill, lines, waiting)
    }
  }

  prove every need in due {
    if need.queue is :news {
      (need.topics_heard == 0) == awaits_first_news(drill, lines, need.area, now)
    }
  }

  prove every need in due {
    if need.queue == queue and need.since_turn is none { lead.topics_heard <= need.topics_heard }
  }

  prove every area in 0..drill.places.area_count() {
    if queue is :news and awaits_first_turn(drill, lines, area, now) {
      awaits_first_news(drill, lines, lead.area, now)
    }
  }

  sentence = sentence_led_by(lead, needs, drill, lines, board, proof_only(now))
  prove turn_used(drill, sentence) == queue
  proof lead_passes_no_new_high(drill, lines, board, due, lead, sentence, now)
  proof lead_passes_no_fresh_warning(drill, lines, board, due, lead, sentence, now)
  sentence
}

// The lead's statement, for it and for the other needs that may share its line.
fn sentence_led_by(
  lead: Need,
  needs: [Need],
  drill: Drill,
  lines: [Line],
  board: Board,
  now: ProofOnly<Duration>,
) -> Sentence {
  proved require is_board_of(board, drill, lines, now) and describes(lead, drill, board, now)
  claim result.topic == lead.topic and result.statement == lead.statement
  claim reaches(drill, result, lead.area) and is_true_throughout(drill, lines, result, now)
  claim shields_steady_areas(drill, lines, result, now) and is_attributed(drill, result, now)
  claim if is_twice_steady(drill, lines, lead.topic, lead.area, now) {
    reaches_only(drill, result, lead.area)
  }

  names_source = lead.statement.template(drill, lead.topic).names_source()
  cited = if names_source { some(lead.report) } else { none }

  // Neighbours that haven't changed yet could go on spoiling its lines, one after another.
  if turns.is_steady_in_last_two(drill, lines, lead.topic, board[lead.topic], lead.area, now) {
    places: List<Size> = [drill.places.of_area(lead.area)]
    return Sentence { topic: lead.topic, statement: lead.statement, places, cited }
  }

  // This takes in reminders that aren't due yet, so that one instruction isn't repeated piecemeal,
  // and changes that have to wait, since they cost no line of their own.
  alike = needs.filter(need => {
    need.topic == lead.topic
      and need.statement == lead.statement
      and drill.may_cite(cited, need.report)
  })

  wanted = [lead.area] + alike.sorted_by(need => need.rank()).map(need => need.area)
  places = grouping.name_areas(drill, board[lead.topic], lead.statement, cited, wanted)
  sentence = Sentence { topic: lead.topic, statement: lead.statement, places, cited }
  proof sharing_shields(drill, lines, board[lead.topic], sentence, now)
  sentence
}

proof fn sharing_shields(
  drill: Drill,
  lines: [Line],
  areas: [Standing],
  sentence: Sentence,
  now: Duration,
) {
  require shows(areas, drill, lines, sentence.topic, now)
  require grouping.may_all_share(drill.places, sentence.places, areas)
  claim shields_steady_areas(drill, lines, sentence, now)
}

proof fn lead_passes_no_new_high(
  drill: Drill,
  lines: [Line],
  board: Board,
  due: [Need],
  lead: Need,
  sentence: Sentence,
  now: Duration,
) {
  require is_board_of(board, drill, lines, now) and describes(lead, drill, board, now)
  require every need in due {
    describes(need, drill, board, now)
      and turn_owed(drill, lines, need.topic, need.area, now) == need.queue
      and if need.queue == lead.queue { not lead.passes_new_high(need) }
  }

  require every area in 0..drill.places.area_count() {
    if is_ready(drill, lines, lead.topic, area, now) {
      any need in due { need.topic == lead.topic and need.area == area }
    }
  }

  require sentence.topic == lead.topic and sentence.statement == lead.statement
  require reaches(drill, sentence, lead.area)
  claim puts_new_highs_first(drill, lines, sentence, now)

  prove every area in 0..drill.places.area_count() {
    board.count(areas => areas.get(area)?.heard_at is not none)
      == topics_mentioned(drill, lines, area)
  }
}

proof fn lead_passes_no_fresh_warning(
  drill: Drill,
  lines: [Line],
  board: Board,
  due: [Need],
  lead: Need,
  sentence: Sentence,
  now: Duration,
) {
  require is_board_of(board, drill, lines, now) and describes(lead, drill, board, now)
  require every need in due {
    describes(need, drill, board, now)
      and turn_owed(drill, lines, need.topic, need.area, now) == need.queue
      and if lead.eases_warning() { not need.is_fresh_warning() }
  }

  require every topic in 0..drill.topics.size {
    every area in 0..drill.places.area_count() {
      if is_ready(drill, lines, topic, area, now) {
        any need in due { need.topic == topic and need.area == area }
      }
    }
  }

  require sentence.topic == lead.topic and sentence.statement == lead.statement
  claim warns_before_easing(drill, lines, sentence, now)
}

// Whether some area is owed an urgent line that doesn't have to wait.
pub fn has_urgent_line(drill: Drill, lines: [Line], board: Board, now: Duration) -> Bool {
  proved require is_board_of(board, drill, lines, now)
  claim result == is_urgent_line_ready(drill, lines, now)

  needs = list_needs(drill, board, now)
  ready_needs(drill, lines, board, needs, proof_only(now)).any(need => need.queue is :urgent)
}

// Whether the area is owed a line on the topic, and doesn't have to wait for an ordinary one.
spec fn is_ready(drill: Drill, lines: [Line], topic: Int, area: Int, now: Duration) -> Bool {
  turn_owed(drill, lines, topic, area, now) is some(queue)
    and (queue is not :urgent or goes_first(drill, lines, topic, area, now))
}

// The needs that may lead the next line: those that are due, less any change or withdrawal that has
// to wait for an ordinary line.
fn ready_needs(
  drill: Drill,
  lines: [Line],
  board: Board,
  needs: [Need],
  now: ProofOnly<Duration>,
) -> List<Need> {
  proved require is_board_of(board, drill, lines, now) and are_all_needs(needs, drill, board, now)
  claim every need in result {
    describes(need, drill, board, now)
      and turn_owed(drill, lines, need.topic, need.area, now) == need.queue
      and is_ready(drill, lines, need.topic, need.area, now)
  }

  claim every topic in 0..drill.topics.size {
    every area in 0..drill.places.area_count() {
      if is_ready(drill, lines, topic, area, now) {
        any need in result { need.topic == topic and need.area == area }
      }
    }
  }

  due = needs.filter(need => need.queue is not :reminders or need.overdue >= 0s)
  prove every need in due {
    turn_owed(drill, lines, need.topic, need.area, now) == need.queue
      and need.is_first_warning()
        == (need.queue is :urgent and heard(drill, lines, need.topic, need.area) is none)
  }

  prove every topic in 0..drill.topics.size {
    every area in 0..drill.places.area_count() {
      if turn_owed(drill, lines, topic, area, now) is not none {
        any need in due { need.topic == topic and need.area == area }
      }
    }
  }

  prove due.all(need => need.queue is :urgent) == not is_ordinary_line_owed(drill, lines, now)
  if due.all(need => need.queue is :urgent) { return due }

  // No ordinary line can start until the first warnings are finished. If those keep being broken
  // off, a change that waited for one would never be heard.
  prove due.any(need => need.is_first_warning()) == is_first_warning_owed(drill, lines, now)
  if due.any(need => need.is_first_warning()) and urgent_run.is_stalled(drill, lines) { return due }

  from = urgent_run.start(drill, lines)
  counts = List.filled_by(
    board.size,
    topic => urgent_run.count_turns(drill, lines, from, topic, board[topic], now),
  )
  prove every need in due {
    counts[need.topic][need.area] == urgent_turns(drill, lines, need.topic, need.area, now)
  }

  due.filter(need => {
    need.queue is not :urgent
      or need.is_first_warning()
      or need.is_at_new_high
      or counts[need.topic][need.area] < 2
  })
}

fn next_queue(drill: Drill, lines: [Line], due: [Need]) -> Queue? {
  claim (result is none) == due.is_empty()
  claim if due.any(need => need.queue is :urgent) { result == :urgent }

  // Otherwise it's a waiting queue whose last turn was no later than any other's.
  claim if result is some(chosen) and chosen is not :urgent {
    every need in due {
      latest_turn(drill, lines, chosen) <= latest_turn(drill, lines, need.queue)
    }
  }

  waiting = Queue.all.filter(queue => due.any(need => need.queue == queue))
  if waiting.has(:urgent) { return :urgent }
  waiting.min_by(queue => last_turn(drill, lines, queue))
}

// The position of the queue's last confirmed or overtaken line, or -1 if it has none.
fn last_turn(drill: Drill, lines: [Line], queue: Queue) -> Int {
  claim result == latest_turn(drill, lines, queue)

  lines.find_last_where(line => queue_of(drill, line.sentence) == queue and line.took_turn(drill))
    else -1
}

spec fn describes(need: Need, drill: Drill, board: Board, now: Duration) -> Bool {
  need.topic < board.size == drill.topics.size
    and need.area < board[need.topic].size
    and board[need.topic][need.area].statement() == need.statement
    and need.queue == queue_for(is_urgent(drill, need.topic), need.statement)
    and time_overdue(drill.topics[need.topic], board[need.topic][need.area], now) == need.overdue
    and (need.since_turn is none) == (board[need.topic][need.area].turn_at() is none)
    and need.report == board[need.topic][need.area].report
    and need.gravity == board[need.topic][need.area].gravity()
    and need.is_at_new_high == board[need.topic][need.area].is_at_new_high()
    and need.is_easing == board[need.topic][need.area].is_easing()
    and if need.queue is :news {
      need.topics_heard == board.count(areas => areas.get(need.area)?.heard_at is not none)
        and (need.topics_heard == 0)
          == every areas in board { areas.get(need.area)?.heard_at is none }
    } else {
      need.topics_heard == 0
    }
}

spec fn are_all_needs(needs: [Need], drill: Drill, board: Board, now: Duration) -> Bool {
  board.size == drill.topics.size
    and (every need in needs { describes(need, drill, board, now) })
    and every topic, areas in board {
      every area, standing in areas {
        if standing.statement() is not none
            and time_overdue(drill.topics[topic], standing, now) is not none {
          any need in needs { need.topic == topic and need.area == area }
        }
      }
    }
}

fn list_needs(drill: Drill, board: Board, now: Duration) -> List<Need> {
  proved require board.size == drill.topics.size
  claim are_all_needs(result, drill, board, now)

  topics_heard = List.filled_by(drill.places.area_count(), area => {
    board.count(areas => areas[area].heard_at is not none)
  })

  var needs = List<Need>()
  for topic, areas in board {
    for area, standing in areas {
      statement = standing.statement() else continue
      overdue = time_overdue(drill.topics[topic], standing, now) else continue
      queue = queue_for(drill.topics[topic].urgent is not none, statement)
      needs.push(Need {
        topic,
        area,
        statement,
        queue,
        topics_heard: if queue is :news { topics_heard[area] } else { 0 },
        overdue,
        since_turn: standing.turn_at().map(turn_at => now - turn_at),
        report: standing.report,
        changed_by: standing.changed_by(),
        gravity: standing.gravity(),
        is_at_new_high: standing.is_at_new_high(),
        is_easing: standing.is_easing(),
      })
    }
  }

  needs
}

// How long the area has been owed a sentence on this topic, or none if it never will be as things
// stand.
fn time_overdue(topic: Topic, standing: Standing, now: Duration) -> Duration? {
  if standing.is_waiting() { return standing.waits.current }
  now - (try standing.heard_at) - (try topic.urgent).repeat_after
}
