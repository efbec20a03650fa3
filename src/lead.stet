// Chooses which need in a queue leads the line. Whoever is first picks the topic, though a
// warning's withdrawal or fall gives way to a fresh warning. If the topic has a scale, a graver
// area may then lead.
import ./need { Need }

fn longest_in_queue(queued: [Need]) -> Duration {
  queued.map(need => need.time_in_queue()).max() else panic("the queue is empty")
}

// Whatever its rank, no need gets a second turn ahead of one that was waiting before its first.
pub fn first_in_queue(queued: [Need]) -> Need {
  claim queued.has(result)
  claim every need in queued {
    if need.since_turn is none { result.topics_heard <= need.topics_heard }
  }

  longest = longest_in_queue(queued)
  queued.filter(need => not need.is_sent_back(longest)).min_by(need => need.rank())
    else panic("the longest in the queue has had no turn since it joined")
}

// The need that picks the topic. If the first in the queue lifts or lowers a warning, that's the
// first new high or first warning instead. Apart from new highs, which run out, none gets a second
// turn ahead of a need that's waiting, so the all-clear's turn still comes.
pub fn past_easing(queued: [Need], first: Need) -> Need {
  proved require queued.has(first)
  claim queued.has(result) and if first.queue is not :urgent { result == first }
  claim result == first
    or result.is_at_new_high
    or (result.is_first_warning()
      and every need in queued { not result.is_sent_back(need.time_in_queue()) })

  claim if first.eases_warning() and any need in queued { need.is_fresh_warning() } {
    result.is_at_new_high or result.is_first_warning()
  }

  if not first.eases_warning() { return first }
  longest = longest_in_queue(queued)
  warnings = queued.filter(need => {
    need.is_at_new_high or (need.is_first_warning() and not need.is_sent_back(longest))
  })

  if warnings.is_empty() { first } else { first_in_queue(warnings) }
}

// Passes the lead from the need that was picked to the gravest need on its topic that may take it.
// Only a new high gets a second turn ahead of a need that's waiting, and a scale has few of those,
// so a mild need's turn still comes.
pub fn gravest_lead(queued: [Need], first: Need) -> Need {
  proved require queued.has(first)
  claim queued.has(result) and result.topics_heard <= first.topics_heard
  claim result == first or result.gravity > first.gravity
  claim every need in queued { not result.passes_new_high(need) }
  claim if result != first and not result.is_at_new_high {
    every need in queued { not result.is_sent_back(need.time_in_queue()) }
  }

  longest = longest_in_queue(queued)
  graver = queued.filter(need => {
    need.topic == first.topic
      and need.gravity > first.gravity
      and need.topics_heard <= first.topics_heard
      and (need.is_at_new_high or not need.is_sent_back(longest))
  })

  gravest = graver.map(need => need.gravity).max() else return first
  first_in_queue(graver.filter(need => need.gravity == gravest))
}
