// Chooses the announcer's next sentence, by the steps of README.md's "How a line is chosen".
part proofs/choice

import ./board { Board, is_board_of }
import ./drill { Drill }
import ./grouping { sentence_led_by }
import ./holding { are_ready_needs, ready_needs }
import ./lead { first_in_queue, gravest_lead, past_easing }
import ./line { Line, Sentence }
import ./need { Need, list_needs }
import ./queue { Queue, is_next_queue, next_queue }
import ./spec/attribution { is_attributed }
import ./spec/fairness {
  awaits_first_news, awaits_first_turn, is_anyone_in, is_in_turn, latest_turn,
  puts_unmentioned_first, shields_steady_areas, turn_owed, turn_used,
}
import ./spec/gravity { puts_new_highs_first, topics_mentioned }
import ./spec/meaning { is_nothing_owed, is_true_throughout, is_worth_saying, reaches }
import ./spec/urgency { heeds_urgency, is_urgent_line_ready, warns_before_easing }

// Returns none if nothing is due.
pub fn next_sentence(drill: Drill, lines: [Line], board: Board, now: Duration) -> Sentence? {
  proved require is_board_of(board, drill, lines, now)
  claim if result is none { is_nothing_owed(drill, lines, now) }
  claim if result is some(sentence) {
    is_true_throughout(drill, lines, sentence, now) and is_worth_saying(drill, lines, sentence, now)
  }

  claim if result is some(sentence) {
    is_in_turn(drill, lines, sentence, now) and puts_unmentioned_first(drill, lines, sentence, now)
  }

  claim if result is some(sentence) { heeds_urgency(drill, lines, sentence, now) }
  claim if result is some(sentence) { warns_before_easing(drill, lines, sentence, now) }
  claim if result is some(sentence) { shields_steady_areas(drill, lines, sentence, now) }
  claim if result is some(sentence) { puts_new_highs_first(drill, lines, sentence, now) }
  claim if result is some(sentence) { is_attributed(drill, sentence, now) }

  needs = list_needs(drill, board, now)                             // step 1
  ready = ready_needs(drill, lines, board, needs, proof_only(now))  // step 2
  queue = try next_queue(drill, lines, ready)                       // step 3
  queued = ready.filter(need => need.queue == queue)
  first = first_in_queue(queued)                                                 // step 4
  picked = past_easing(queued, first)                                            // step 5
  lead = gravest_lead(queued, picked)                                            // step 6
  sentence = sentence_led_by(lead, needs, drill, lines, board, proof_only(now))  // step 7
  proof fair_lead_keeps_the_order(sentence, lead, ready, drill, lines, board, now)
  sentence
}

// Whether some area is owed an urgent line that doesn't have to wait.
pub fn has_urgent_line(drill: Drill, lines: [Line], board: Board, now: Duration) -> Bool {
  proved require is_board_of(board, drill, lines, now)
  claim result == is_urgent_line_ready(drill, lines, now)

  needs = list_needs(drill, board, now)
  ready_needs(drill, lines, board, needs, proof_only(now)).any(need => need.queue is :urgent)
}
