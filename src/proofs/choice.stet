// Why a sentence for the need that leads is in the order that the rules ask for.
part of choice

// Whether the sentence is the lead's, and the lead passes no ready need that it mustn't.
spec fn is_fairly_led(
  sentence: Sentence,
  lead: Need,
  ready: [Need],
  drill: Drill,
  lines: [Line],
  board: Board,
  now: Duration,
) -> Bool {
  is_board_of(board, drill, lines, now)
    and are_ready_needs(ready, drill, lines, board, now)
    and is_next_queue(lead.queue, drill, lines, ready)
    and ready.has(lead)
    and (sentence.topic == lead.topic and sentence.statement == lead.statement)
    and reaches(drill, sentence, lead.area)
    and every need in ready {
      if need.queue == lead.queue { may_go_ahead(lead, need) }
    }
}

// What the lead has to allow each other need in its queue.
spec fn may_go_ahead(lead: Need, other: Need) -> Bool {
  not lead.passes_new_high(other)
    and not (lead.eases_warning() and other.is_fresh_warning())
    and if other.since_turn is none { lead.topics_heard <= other.topics_heard }
}

proof fn fair_lead_keeps_the_order(
  sentence: Sentence,
  lead: Need,
  ready: [Need],
  drill: Drill,
  lines: [Line],
  board: Board,
  now: Duration,
) {
  require is_fairly_led(sentence, lead, ready, drill, lines, board, now)
  claim heeds_urgency(drill, lines, sentence, now)
  claim warns_before_easing(drill, lines, sentence, now)
  claim is_in_turn(drill, lines, sentence, now)
  claim puts_unmentioned_first(drill, lines, sentence, now)
  claim puts_new_highs_first(drill, lines, sentence, now)

  prove turn_used(drill, sentence) == lead.queue

  // No queue that's waiting has gone longer without a turn, which is why the line is in turn.
  prove every waiting: Queue {
    if lead.queue is not :urgent
        and waiting is not :urgent
        and is_anyone_in(waiting, drill, lines, now) {
      latest_turn(drill, lines, lead.queue) <= latest_turn(drill, lines, waiting)
    }
  }

  prove every need in ready {
    if need.queue is :news {
      (need.topics_heard == 0) == awaits_first_news(drill, lines, need.area, now)
    }
  }

  prove every area in 0..drill.places.area_count() {
    if lead.queue is :news and awaits_first_turn(drill, lines, area, now) {
      awaits_first_news(drill, lines, lead.area, now)
    }
  }

  prove every area in 0..drill.places.area_count() {
    board.count(areas => areas.get(area)?.heard.at is not none)
      == topics_mentioned(drill, lines, area)
  }
}
