// The lines that one announcer has been offered, and what became of each.
import error
import server/store
import ./board
import ./choice
import ./drill { Drill }
import ./line { Line, Sentence }
import ./queue { queue_of }
import ./standing { Standing }
import ./spec/attribution { is_attributed }
import ./spec/fairness { is_in_turn, puts_unmentioned_first, shields_steady_areas }
import ./spec/gravity { puts_new_highs_first }
import ./spec/meaning { is_nothing_owed, is_true, is_true_throughout, is_worth_saying, reaches }
import ./spec/urgency {
  heeds_urgency, line_without_turn_changes_nothing, should_break_off, warns_before_easing,
}

const max_lines = 5_000

// Lines are numbered from 1. Only the last can be open.
pub type Transcript { pub readonly lines: List<Line> = [] }
pub Transcript is store.Row

pub fn Transcript.new() -> Transcript { Transcript {} }

pub type Prompt =
  | read(Sentence)
  | superseded  // The open line is no longer true, and the announcer has to say if they read it.
  | nothing

// `is_urgent_waiting` tells the announcer that they may want to break off an ordinary line.
pub data Cue { prompt: Prompt, is_urgent_waiting: Bool = false }

// Whether this has all of `earlier`, changed at most by an outcome for its open line.
pub fn Transcript.continues(self, earlier: Transcript) -> Bool {
  @lines.size >= earlier.lines.size and every index, line in earlier.lines {
    @lines[index] == line
      or (line.outcome is :open
        and @lines[index] == Line { ..line, outcome: @lines[index].outcome })
  }
}

// Whether each line that's been added or settled since `earlier` says that it was at `now`.
pub fn Transcript.changed_at(self, earlier: Transcript, now: Duration) -> Bool {
  every index, line in @lines {
    earlier.lines.get(index) == line
      or ((index < earlier.lines.size or line.offered_at == now) and match line.outcome {
        :open => true
        :confirmed(at) | :interrupted(at) => at == now
      })
  }
}

// Says what the announcer should do at `now`, and records a line that's offered for the first time.
//
// An open line is never replaced, because it may have been read out already. Its confirmation is
// the only way to learn that a correction is owed.
pub fn Transcript.cue(edit self, drill: Drill, now: Duration) -> Cue {
  spec had_open_line = (old @lines).last() is some(last) and last.outcome is :open
  claim if fails { @lines == old @lines and @lines.size >= 5_000 }
  claim if succeeds {
    match result.prompt {
      :read(sentence) => is_true_throughout(drill, @lines, sentence, now)
        and @lines.last() is some(last)
        and last.sentence == sentence
        and last.outcome is :open
      :superseded => @lines.last() is some(last)
        and last.outcome is :open
        and not is_true_throughout(drill, @lines, last.sentence, now)
      :nothing => is_nothing_owed(drill, @lines, now)
    }
  }

  claim if succeeds {
    result.is_urgent_waiting == should_break_off(drill, @lines, now)
  }

  // At most a new open line is added. It's urgent if an urgent line is ready, and otherwise it's
  // one whose turn has come.
  claim if succeeds {
    if result.prompt is :read(sentence) and not had_open_line {
      @lines == old @lines + [Line { sentence, offered_at: now }]
        and is_worth_saying(drill, old @lines, sentence, now)
        and heeds_urgency(drill, old @lines, sentence, now)
        and warns_before_easing(drill, old @lines, sentence, now)
        and is_in_turn(drill, old @lines, sentence, now)
        and puts_unmentioned_first(drill, old @lines, sentence, now)
        and shields_steady_areas(drill, old @lines, sentence, now)
        and puts_new_highs_first(drill, old @lines, sentence, now)
        and is_attributed(drill, sentence, now)
    } else {
      @lines == old @lines
    }
  }

  standings = board.at(drill, @lines, now)
  if @lines.last() is some(line) and line.outcome is :open {
    is_current = is_allowed(drill, standings[line.sentence.topic], line.sentence)
    return Cue {
      prompt: if is_current { :read(line.sentence) } else { :superseded },
      is_urgent_waiting: queue_of(drill, line.sentence) is not :urgent
        and choice.has_urgent_line(drill, @lines, standings, now),
    }
  }

  sentence = choice.next_sentence(drill, @lines, standings, now)
    else return Cue { prompt: :nothing }
  if @lines.size >= max_lines {
    fail error.conflict("a rehearsal can have at most {max_lines} lines", code: "too_many_lines")
  }

  line = Line { sentence, offered_at: now }
  proof line_without_turn_changes_nothing(drill, @lines, line, now)
  @lines.push(line)
  Cue { prompt: :read(sentence) }
}

fn is_allowed(drill: Drill, areas: [Standing], sentence: Sentence) -> Bool {
  claim result == every area, standing in areas {
    if reaches(drill, sentence, area) {
      is_true(sentence.statement, standing.known.figure, standing.heard.figure)
    }
  }

  sentence.places.all(named => {
    place = drill.places.all[named]
    areas[place.first_area..place.end_area].all(standing => standing.allows(sentence.statement))
  })
}

pub type Verdict = confirmed | interrupted

// Giving a line the same verdict again changes nothing, so a client can retry.
pub fn Transcript.settle(edit self, number: Int, verdict: Verdict, now: Duration) {
  claim @lines.size == (old @lines).size
  claim every index, line in old @lines {
    if index + 1 == number and line.outcome is :open {
      succeeds
        and @lines[index] == Line {
          ..line,
          outcome: if verdict is :confirmed { :confirmed(now) } else { :interrupted(now) },
        }
    } else {
      @lines[index] == line
    }
  }

  if not 1 <= number <= @lines.size { fail error.not_found() }
  match (@lines[number - 1].outcome, verdict) {
    (:open, :confirmed) => @lines[number - 1].outcome = :confirmed(now)
    (:open, :interrupted) => @lines[number - 1].outcome = :interrupted(now)
    (:confirmed(_), :confirmed) | (:interrupted(_), :interrupted) => {}
    (:confirmed(_), :interrupted) | (:interrupted(_), :confirmed) => {
      fail error.conflict("the line already has the other outcome", code: "already_settled")
    }
  }
}
