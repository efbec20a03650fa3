// Chooses the announcer's next sentence.
import ./board { Board, is_board_of }
import ./drill { Drill }
import ./grouping { sentence_led_by }
import ./holding { is_ready, ready_needs }
import ./lead { first_in_queue, gravest_lead, past_easing }
import ./line { Line, Sentence }
import ./need { Need, describes, list_needs }
import ./queue { Queue, next_queue }
import ./spec/attribution { is_attributed }
import ./spec/fairness {
  awaits_first_news, awaits_first_turn, is_anyone_in, is_in_turn, latest_turn,
  puts_unmentioned_first, shields_steady_areas, turn_owed, turn_used,
}
import ./spec/gravity { puts_new_highs_first, topics_mentioned }
import ./spec/meaning { is_nothing_owed, is_true_throughout, is_worth_saying, reaches }
import ./spec/urgency { heeds_urgency, is_urgent_line_ready, warns_before_easing }

// Returns none if nothing is due.
pub fn next_sentence(drill: Drill, lines: [Line], board: Board, now: Duration) -> Sentence? {
  proved require is_board_of(board, drill, lines, now)
  claim if result is none { is_nothing_owed(drill, lines, now) }
  claim if result is some(sentence) {
    is_true_throughout(drill, lines, sentence, now) and is_worth_saying(drill, lines, sentence, now)
  }

  claim if result is some(sentence) {
    is_in_turn(drill, lines, sentence, now) and puts_unmentioned_first(drill, lines, sentence, now)
  }

  claim if result is some(sentence) { heeds_urgency(drill, lines, sentence, now) }
  claim if result is some(sentence) { warns_before_easing(drill, lines, sentence, now) }
  claim if result is some(sentence) { shields_steady_areas(drill, lines, sentence, now) }
  claim if result is some(sentence) { puts_new_highs_first(drill, lines, sentence, now) }
  claim if result is some(sentence) { is_attributed(drill, sentence, now) }

  needs = list_needs(drill, board, now)
  due = ready_needs(drill, lines, board, needs, proof_only(now))
  queue = try next_queue(drill, lines, due)
  queued = due.filter(need => need.queue == queue)
  lead = gravest_lead(queued, past_easing(queued, first_in_queue(queued)))

  // No queue that's waiting has gone longer without a turn, which is why the line is in turn.
  prove every waiting: Queue {
    if queue is not :urgent
        and waiting is not :urgent
        and is_anyone_in(waiting, drill, lines, now) {
      latest_turn(drill, lines, queue) <= latest_turn(drill, lines, waiting)
    }
  }

  prove every need in due {
    if need.queue is :news {
      (need.topics_heard == 0) == awaits_first_news(drill, lines, need.area, now)
    }
  }

  prove every need in due {
    if need.queue == queue and need.since_turn is none { lead.topics_heard <= need.topics_heard }
  }

  prove every area in 0..drill.places.area_count() {
    if queue is :news and awaits_first_turn(drill, lines, area, now) {
      awaits_first_news(drill, lines, lead.area, now)
    }
  }

  sentence = sentence_led_by(lead, needs, drill, lines, board, proof_only(now))
  prove turn_used(drill, sentence) == queue
  proof lead_passes_no_new_high(drill, lines, board, due, lead, sentence, now)
  proof lead_passes_no_fresh_warning(drill, lines, board, due, lead, sentence, now)
  sentence
}

proof fn lead_passes_no_new_high(
  drill: Drill,
  lines: [Line],
  board: Board,
  due: [Need],
  lead: Need,
  sentence: Sentence,
  now: Duration,
) {
  require is_board_of(board, drill, lines, now) and describes(lead, drill, board, now)
  require every need in due {
    describes(need, drill, board, now)
      and turn_owed(drill, lines, need.topic, need.area, now) == need.queue
      and if need.queue == lead.queue { not lead.passes_new_high(need) }
  }

  require every area in 0..drill.places.area_count() {
    if is_ready(drill, lines, lead.topic, area, now) {
      any need in due { need.topic == lead.topic and need.area == area }
    }
  }

  require sentence.topic == lead.topic and sentence.statement == lead.statement
  require reaches(drill, sentence, lead.area)
  claim puts_new_highs_first(drill, lines, sentence, now)

  prove every area in 0..drill.places.area_count() {
    board.count(areas => areas.get(area)?.heard_at is not none)
      == topics_mentioned(drill, lines, area)
  }
}

proof fn lead_passes_no_fresh_warning(
  drill: Drill,
  lines: [Line],
  board: Board,
  due: [Need],
  lead: Need,
  sentence: Sentence,
  now: Duration,
) {
  require is_board_of(board, drill, lines, now) and describes(lead, drill, board, now)
  require every need in due {
    describes(need, drill, board, now)
      and turn_owed(drill, lines, need.topic, need.area, now) == need.queue
      and if lead.eases_warning() { not need.is_fresh_warning() }
  }

  require every topic in 0..drill.topics.size {
    every area in 0..drill.places.area_count() {
      if is_ready(drill, lines, topic, area, now) {
        any need in due { need.topic == topic and need.area == area }
      }
    }
  }

  require sentence.topic == lead.topic and sentence.statement == lead.statement
  claim warns_before_easing(drill, lines, sentence, now)
}

// Whether some area is owed an urgent line that doesn't have to wait.
pub fn has_urgent_line(drill: Drill, lines: [Line], board: Board, now: Duration) -> Bool {
  proved require is_board_of(board, drill, lines, now)
  claim result == is_urgent_line_ready(drill, lines, now)

  needs = list_needs(drill, board, now)
  ready_needs(drill, lines, board, needs, proof_only(now)).any(need => need.queue is :urgent)
}
