// The routes that an announcer uses while they read.
import json { Json }
import time
import server/http { Request, Response, SignedIn }
import server/rules
import server/verbs { Verbs }
import ./access { Seat }
import ./drill { Drill }
import ./line { Line }
import ./state { database, State }
import ./transcript { Transcript, Verdict }
import ./spec/meaning { is_nothing_owed, is_true_throughout }
import ./spec/urgency { should_break_off }

pub fn add_routes(edit router: http.Router<Text>) {
  router.write("POST /rehearsals/:id/next", next)
  router.write("POST /rehearsals/:id/lines/:number/confirm", confirm)
  router.write("POST /rehearsals/:id/lines/:number/interrupt", interrupt)
}

type Kind = news | correction | withdrawal | reminder
type LineOutcome = open | confirmed | interrupted

pub data LineView {
  number: Int,
  text: Text?,
  topic: Text,
  kind: Kind,
  is_urgent: Bool,
  outcome: LineOutcome,
  offered_at_seconds: time.Seconds,
  settled_at_seconds: time.Seconds?,
}

pub LineView is Json { writes_null = true }

// An open line may have been superseded, so its text is left out. Only `next` gives that.
pub fn view_line(drill: Drill, number: Int, line: Line) -> LineView {
  (outcome, settled_at): (LineOutcome, Duration?) = match line.outcome {
    :open => (:open, none)
    :confirmed(at) => (:confirmed, at)
    :interrupted(at) => (:interrupted, at)
  }

  topic = drill.topics[line.sentence.topic]
  LineView {
    number,
    text: if outcome is :open { none } else { line.sentence.words(drill) },
    topic: topic.name,
    kind: match line.sentence.statement {
      :news(_) => :news
      :correction(_, _) => :correction
      :withdrawal(_) => :withdrawal
      :reminder(_) => :reminder
    },
    is_urgent: topic.urgent is not none,
    outcome,
    offered_at_seconds: line.offered_at,
    settled_at_seconds: settled_at,
  }
}

pub type Status = read | superseded | nothing

pub data CueView {
  status: Status,
  elapsed_seconds: time.Seconds,
  line: LineView?,
  is_urgent_waiting: Bool,
}

pub CueView is Json { writes_null = true }

fn next(caller: SignedIn<Text>, request: Request, id: Str) -> Response {
  // A stored response could hold a figure that has since been superseded. A retry is safe without
  // one, as it finds the line that's already open.
  database.write(request, rules.caller(caller).ignore_idempotency_key(), (state, tx) => {
    seat = access.seat(state, access.writer_for(tx), id)
    seat.require_announcer()
    var stopwatch = copy seat.rehearsal.stopwatch
    stopwatch.run(tx.now)
    seat.save_stopwatch(edit state, stopwatch)
    (reply, transcript) = cue_reply(state, seat)
    seat.save_transcript(edit state, transcript)
    http.json_of(200, reply)
  })
}

// The reply at the rehearsal's saved time, and the transcript with any line that it adds.
pub fn cue_reply(state: State, seat: Seat) -> (CueView, Transcript) {
  claim if succeeds { result.1.continues(seat.transcript(state)) }

  prompt(seat.drill(state), seat.transcript(state), seat.saved_stopwatch(state).elapsed)
}

fn prompt(drill: Drill, take transcript: Transcript, elapsed: Duration) -> (CueView, Transcript) {
  // Words are sent only for the open line, and only while it's true.
  claim if succeeds and result.0.line?.text is some(text) {
    result.1.lines.last() is some(line)
      and line.outcome is :open
      and is_true_throughout(drill, result.1.lines, line.sentence, elapsed)
      and text == line.sentence.words(drill)
  }

  claim if succeeds and result.0.status is :read { result.0.line?.text is not none }
  claim if succeeds and result.0.status is :nothing {
    is_nothing_owed(drill, result.1.lines, elapsed)
  }

  claim if succeeds {
    result.0.is_urgent_waiting == should_break_off(drill, result.1.lines, elapsed)
  }

  // At most one line is added, which is open.
  claim if succeeds {
    result.1.lines == old transcript.lines
      or (result.1.lines.last() is some(line)
        and line.outcome is :open
        and line.offered_at == elapsed
        and result.1.lines == old transcript.lines + [line])
  }

  // That's what the store's rules ask of a transcript.
  claim if succeeds {
    result.1.continues(old transcript) and result.1.changed_at(old transcript, elapsed)
  }

  cue = transcript.cue(drill, elapsed)
  last = transcript.lines.last().map(line => view_line(drill, transcript.lines.size, line))
  (status, line): (Status, LineView?) = match cue.prompt {
    :read(sentence) => (:read, last.map(view => LineView { ..view, text: sentence.words(drill) }))
    :superseded => (:superseded, last)
    :nothing => (:nothing, none)
  }

  (
    CueView { status, elapsed_seconds: elapsed, line, is_urgent_waiting: cue.is_urgent_waiting },
    transcript,
  )
}

fn confirm(caller: SignedIn<Text>, request: Request, id: Str, number: Int) -> Response {
  settle(caller, request, id, number, :confirmed)
}

fn interrupt(caller: SignedIn<Text>, request: Request, id: Str, number: Int) -> Response {
  settle(caller, request, id, number, :interrupted)
}

fn settle(
  caller: SignedIn<Text>,
  request: Request,
  id: Str,
  number: Int,
  verdict: Verdict,
) -> Response {
  database.write(request, caller, (state, tx) => {
    seat = access.seat(state, access.writer_for(tx), id)
    seat.require_announcer()
    var stopwatch = copy seat.rehearsal.stopwatch, transcript = seat.transcript(state)
    stopwatch.run(tx.now)
    transcript.settle(number, verdict, stopwatch.elapsed)
    seat.save_stopwatch(edit state, stopwatch)
    seat.save_transcript(edit state, transcript)
    http.empty(204)
  })
}
