// The routes that an announcer uses while they read.
import json { Json }
import time
import server/http { Request, Response, SignedIn }
import server/rules
import server/verbs { Verbs }
import ./access
import ./drill { Drill }
import ./line { Line }
import ./state { database }
import ./transcript { Verdict }

pub fn add_routes(edit router: http.Router<Text>) {
  router.write("POST /rehearsals/:id/next", next)
  router.write("POST /rehearsals/:id/lines/:number/confirm", confirm)
  router.write("POST /rehearsals/:id/lines/:number/interrupt", interrupt)
}

type Kind = news | correction | withdrawal | reminder
type LineOutcome = open | confirmed | interrupted

pub data LineView {
  number: Int,
  text: Text?,
  topic: Text,
  kind: Kind,
  is_urgent: Bool,
  outcome: LineOutcome,
  offered_at_seconds: time.Seconds,
  settled_at_seconds: time.Seconds?,
}

pub LineView is Json { writes_null = true }

// An open line may have been superseded, so its text is left out. Only `next` gives that.
pub fn view_line(drill: Drill, number: Int, line: Line) -> LineView {
  (outcome, settled_at): (LineOutcome, Duration?) = match line.outcome {
    :open => (:open, none)
    :confirmed(at) => (:confirmed, at)
    :interrupted(at) => (:interrupted, at)
  }

  topic = drill.topics[line.sentence.topic]
  LineView {
    number,
    text: if outcome is :open { none } else { line.sentence.words(drill) },
    topic: topic.name,
    kind: match line.sentence.statement {
      :news(_) => :news
      :correction(_, _) => :correction
      :withdrawal(_) => :withdrawal
      :reminder(_) => :reminder
    },
    is_urgent: topic.urgent is not none,
    outcome,
    offered_at_seconds: line.offered_at,
    settled_at_seconds: settled_at,
  }
}

type Status = read | superseded | nothing
data CueView { status: Status, elapsed_seconds: time.Seconds, line: LineView? }
CueView is Json { writes_null = true }

fn next(caller: SignedIn<Text>, request: Request, id: Str) -> Response {
  // A stored response could hold a figure that has since been superseded. A retry is safe without
  // one, as it finds the line that's already open.
  database.write(request, rules.caller(caller).ignore_idempotency_key(), (state, tx) => {
    seat = access.seat(state, access.writer_for(tx), id)
    seat.require_announcer()
    var stopwatch = copy seat.rehearsal.stopwatch, transcript = seat.transcript(state)
    stopwatch.run(tx.now)
    seat.save_stopwatch(edit state, stopwatch)
    drill = seat.drill(state)
    cue = transcript.cue(drill, stopwatch.elapsed)
    seat.save_transcript(edit state, transcript)

    last = transcript.lines.last().map(line => view_line(drill, transcript.lines.size, line))
    (status, line): (Status, LineView?) = match cue {
      :read(sentence) => (:read, last.map(view => LineView { ..view, text: sentence.words(drill) }))
      :superseded => (:superseded, last)
      :nothing => (:nothing, none)
    }

    http.json_of(200, CueView { status, elapsed_seconds: stopwatch.elapsed, line })
  })
}

fn confirm(caller: SignedIn<Text>, request: Request, id: Str, number: Int) -> Response {
  settle(caller, request, id, number, :confirmed)
}

fn interrupt(caller: SignedIn<Text>, request: Request, id: Str, number: Int) -> Response {
  settle(caller, request, id, number, :interrupted)
}

fn settle(
  caller: SignedIn<Text>,
  request: Request,
  id: Str,
  number: Int,
  verdict: Verdict,
) -> Response {
  database.write(request, caller, (state, tx) => {
    seat = access.seat(state, access.writer_for(tx), id)
    seat.require_announcer()
    var stopwatch = copy seat.rehearsal.stopwatch, transcript = seat.transcript(state)
    stopwatch.run(tx.now)
    transcript.settle(number, verdict, stopwatch.elapsed)
    seat.save_stopwatch(edit state, stopwatch)
    seat.save_transcript(edit state, transcript)
    http.empty(204)
  })
}
