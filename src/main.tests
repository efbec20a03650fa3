// These tests run the real server on a simulated network, disk and clock.
import json
import tasks
import server/access_test { Customer }
import server/request_search
import server/scenarios {
  Reply, TestClient, becomes_true, day, kill, move_clock, power_loss, set_disk_fault, start, wait,
  wait_for,
}
import server/two_worlds
import ./clients { log_in, sign_up }
import ./coast
import ./drawn
import ./drill { NewReport, Script }
import ./phrase { Phrase }
import ./replies { Session }
import ./samples { json_of }
import ./source_cases

with scenarios

fn with_server(scene: fn()) { scenarios.run(main, scene) }

test "a drill is saved once for each idempotency key, even across a crash" {
  with_server(() => {
    tom = sign_up("tom").with_header("idempotency-key", "k")
    first = tom.post("/drills", samples.script_json())
    expect first.status() == 201 and first.text_at("title") == "Quake"
    kill()
    start([])
    expect tom.post("/drills", samples.script_json()).text_at("id") == first.text_at("id")
  })
}

test "a mistake in a script is refused, with the field that has it" {
  with_server(() => {
    reply = sign_up("tom").post("/drills", samples.script_json().replace("Vale", "Hill"))
    expect reply.status() == 400
    expect reply.text_at("field") == "places[0].places[1].places[1].name"
  })
}

fn scaled_json(reports: [NewReport], title: Str = "Cases") -> Text {
  json_of(Script { ..coast.with_scales(reports), title: Phrase(title) })
}

// Each mistake is some of `good`, what's sent in its place, and the field that's then refused.
// Returns the message of each refusal.
fn expect_refused(trainer: TestClient, good: Str, mistakes: [(Text, Text, Text)]) -> List<Text> {
  var messages = List<Text>()
  for (right, wrong, field) in mistakes {
    reply = trainer.post("/drills", good.replace(right, wrong))
    expect reply.status() == 400 and reply.text_at("field") == field
    messages.push(reply.text_at("message"))
  }

  expect trainer.get("/drills").int_at("drills.size") == 0
  messages
}

test "a mistake to do with a scale is refused, and nothing is saved" {
  with_server(() => {
    tom = sign_up("tom")
    good = scaled_json([samples.report(0, "tsunami", "Portsea", "1")])
    scale = `["1","3","6","10"]`
    mistakes: List<(Text, Text, Text)> = [
      (scale, `["1"]`, "topics[0].scale"),
      (scale, json.encode(List.filled_by(21, i => "{i}")), "topics[0].scale"),
      (scale, `["1","3","3"]`, "topics[0].scale[2]"),
      (scale, `["1"," "]`, "topics[0].scale[1]"),
      (scale, `["1",3]`, "topics[0].scale[1]"),
      (`"value":"1"`, `"value":"2"`, "reports[0].value"),
      (`up to {value} from {previous}`, `up to {value}`, "topics[0].raised"),
      (`down to {value}`, `down to {height}`, "topics[0].lowered"),
      (scale, "null", "topics[0].raised"),
    ]

    _ = expect_refused(tom, good, mistakes)
    expect saved_and_fetched(tom, good) == good
  })
}

test "any report may have a source, which is one line of 1 to 80 characters" {
  with_server(() => {
    tom = sign_up("tom")
    good = scaled_json([
      samples.report(0, "shaking", "Hilltop", "3"),
      samples.report(0, "shaking", "Portsea", "5", "a caller"),
    ])

    sources: List<Text> = [`""`, `" "`, `"two\nlines"`, "7", json.quote("x".repeat(81))]
    mistakes: List<(Text, Text, Text)> =
      sources.map(wrong => (`"a caller"`, wrong, "reports[1].source"))
    _ = expect_refused(tom, good, mistakes)

    longest = good.replace("a caller", "震".repeat(80))
    expect saved_and_fetched(tom, longest) == longest
    expect saved_and_fetched(tom, good.replace(`"a caller"`, "null"))
      == good.replace(`,"source":"a caller"`, "")
  })
}

test "pasted text that would be nonsense on air is refused, with the character's code" {
  with_server(() => {
    tom = sign_up("tom")
    good = json_of(coast.with_fire([samples.report(0, "fire", "Hilltop", "5", "a caller")]))
    (value, hilltop) = (`"value":"5"`, `{"name":"Hilltop","places":[]}`)
    mistakes: List<(Text, Text, Text, Text)> = [
      (value, `"value":"5 "`, "reports[0].value", "U+0020"),
      (value, `"value":" 5"`, "reports[0].value", "U+0020"),
      (value, `"value":"\u200b"`, "reports[0].value", "U+200B"),
      ("a caller", "\u{2060}", "reports[0].source", "U+2060"),
      (hilltop, hilltop + ",\{\"name\":\"\u{200f}חיפה\"}", "places[2].name", "U+200F"),
    ]

    for (right, wrong, field, code) in mistakes {
      expect expect_refused(tom, good, [(right, wrong, field)])[0].contains(code)
    }

    persian = good.replace("Cape Wren", "خرم\u{200c}آباد")
    expect persian.contains("Gull Bay") and saved_and_fetched(tom, persian) == persian
  })
}

test "a mistake in the places is refused ahead of one in the reports" {
  with_server(() => {
    tom = sign_up("tom")
    too_long = json_of(coast.plain([samples.report(0, "shaking", "Hilltop", "x".repeat(81))]))
    hilltop = `{"name":"Hilltop","places":[]}`
    mistakes: List<(Text, Text, Text)> = [
      (hilltop, hilltop, "reports[0].value"),
      (hilltop, hilltop + `,{"name":"hilltop"}`, "places[2].name"),
    ]

    expect expect_refused(tom, too_long, mistakes) == [
      "reports[0].value: must be one line of 1 to 80 characters",
      "places[2].name: is already the name of another place",
    ]
  })
}

fn saved_and_fetched(trainer: TestClient, script_json: Str) -> Text {
  trainer.get("/drills/{trainer.post("/drills", script_json).text_at("id")}").body
}

fn sourced_json() -> Text {
  json_of(coast.with_sources(source_cases.coast_and_hilltop()))
}

test "a source that's needed and missing, or a slot for it twice, is refused, and nothing is saved" {
  with_server(() => {
    tom = sign_up("tom")
    (source, news) = (`,"source":"the Survey"`, `"news":"tsunami {value}`)
    mistakes: List<(Text, Text, Text)> = [
      (source, "", "reports[0].source"),
      (source, `,"source":null`, "reports[0].source"),
      (source, `,"source":""`, "reports[0].source"),
      ("the Survey", "x".repeat(81), "reports[0].source"),
      (`"value":"5"` + source, `"value":null`, "reports[0].source"),
      (news, news + ` {source}`, "topics[0].news"),
    ]

    _ = expect_refused(tom, sourced_json(), mistakes)
  })
}

test "a trainer lists, fetches and deletes a drill, and nobody else can" {
  with_server(() => {
    (tom, eve) = (sign_up("tom"), sign_up("eve"))
    id = tom.post("/drills", samples.script_json()).text_at("id")
    expect eve.get("/drills").int_at("drills.size") == 0
    expect eve.get("/drills/{id}").status() == 404 and eve.delete("/drills/{id}").status() == 404

    expect tom.get("/drills").text_at("drills.0.id") == id
    expect tom.get("/drills/{id}").body == samples.script_json()
    expect tom.delete("/drills/{id}").status() == 204
    expect tom.get("/drills/{id}").status() == 404
  })
}

test "places go 20 levels deep, and no further" {
  with_server(() => {
    tom = sign_up("tom")
    for levels in [20, 21, 2_000] {
      var place = `{"name":"Deep"}`  // This goes in place of Vale, which is on the third level.
      for level in 3..levels { place = "\{\"name\":\"{level}\",\"places\":[{place}]}" }
      script = samples.script_json().replace(`{"name":"Vale","places":[]}`, place)
      expect tom.post("/drills", script).status() == if levels <= 20 { 201 } else { 400 }
    }
  })
}

// Returns the path of a new rehearsal of the script.
fn assign(trainer: TestClient, announcer: Str, script_json: Str = samples.script_json()) -> Text {
  drill = trainer.post("/drills", script_json).text_at("id")
  body = json.object().put("drill", drill).put("announcer", announcer).finish()
  "/rehearsals/{trainer.post("/rehearsals", body).text_at("id")}"
}

test "a rehearsal is seen by its trainer and its announcer alone, and its drill by the trainer" {
  with_server(() => {
    (tom, ann, eve) = (sign_up("tom"), sign_up("ann"), sign_up("eve"))
    rehearsal = assign(tom, "Ann")
    for client in [tom, ann] {
      listed = client.get("/rehearsals")
      expect listed.int_at("rehearsals.size") == 1
      expect listed.json_at("rehearsals.0") == client.get(rehearsal).body
      expect listed.text_at("rehearsals.0.trainer") == "tom"
      expect listed.text_at("rehearsals.0.announcer") == "ann"
    }

    expect eve.get("/rehearsals").int_at("rehearsals.size") == 0
    expect eve.get(rehearsal).status() == 404 and eve.delete(rehearsal).status() == 404

    drill = ann.get(rehearsal).text_at("drill")
    expect ann.get("/drills/{drill}").status() == 404
    expect ann.post("/rehearsals", json.object().put("drill", drill).finish()).text_at("field")
      == "drill"
    expect ann.delete(rehearsal).status() == 403

    expect tom.delete("/drills/{drill}").status() == 409
    expect tom.delete(rehearsal).status() == 204 and ann.get(rehearsal).status() == 404
    expect tom.delete("/drills/{drill}").status() == 204
  })
}

test "a rehearsal's announcer is a member, and is the trainer if none is named" {
  with_server(() => {
    tom = sign_up("tom")
    drill = tom.post("/drills", samples.script_json()).text_at("id")
    for_nobody = json.object().put("drill", drill).put("announcer", "nobody").finish()
    expect tom.post("/rehearsals", for_nobody).text_at("field") == "announcer"
    for _ in 0..3 {
      expect tom.post("/rehearsals", json.object().put("drill", drill).finish())
          .text_at("announcer")
        == "tom"
    }

    page = tom.get("/rehearsals?limit=2")
    expect page.int_at("rehearsals.size") == 2
    expect tom.get("/rehearsals?from={page.text_at("next")}").int_at("rehearsals.size") == 1
  })
}

test "a rehearsal outlasts its announcer's account, but not its trainer's" {
  with_server(() => {
    (tom, ann, bob) = (sign_up("tom"), sign_up("ann"), sign_up("bob"))
    (anns, bobs) = (assign(tom, "ann"), assign(tom, "bob"))
    expect ann.delete("/me").status() == 204
    expect sign_up("ann").get(anns).status() == 404
    expect tom.get(anns).json_at("announcer") == "null"
    expect tom.delete("/me").status() == 204
    expect becomes_true(1m, () => bob.get(bobs).status() == 404)
  })
}

// The sample has intensity 5 on the coast at once, and 6 in Port after 10 seconds.
test "a figure that changes while it's being read is withheld, and then corrected" {
  with_server(() => {
    (tom, ann) = (sign_up("tom"), sign_up("ann"))
    rehearsal = assign(tom, "ann")
    wait(day)  // The rehearsal starts at the first request for a line.

    retrying = ann.with_header("idempotency-key", "k")
    expect retrying.post("{rehearsal}/next", "").text_at("line.text") == "Intensity 5 in the coast."
    wait(10s)
    stale = retrying.post("{rehearsal}/next", "")
    expect stale.text_at("status") == "superseded" and stale.json_at("line.text") == "null"
    expect stale.int_at("line.number") == 1

    expect ann.post("{rehearsal}/lines/1/confirm", "").status() == 204
    expect ann.post("{rehearsal}/lines/1/interrupt", "").text_at("error") == "already_settled"
    power_loss()
    start([])
    move_clock(0s - 1h)
    for number, verdict in ["interrupt", "confirm"] {
      cue = ann.post("{rehearsal}/next", "")
      expect cue.text_at("line.text") == "Correction: intensity 6 in Port, not 5."
      expect cue.text_at("line.kind") == "correction" and cue.int_at("line.number") == number + 2
      expect ann.post("{rehearsal}/lines/{number + 2}/{verdict}", "").status() == 204
    }

    expect ann.post("{rehearsal}/next", "").text_at("status") == "nothing"
  })
}

test "a warning that arrives during an ordinary line is signalled, and comes next" {
  with_server(() => {
    ann = sign_up("ann")
    reports = [
      samples.report(0, "shaking", "Hilltop", "5"),
      samples.report(1, "tsunami", "Gull Bay", "A"),
    ]
    rehearsal = assign(ann, "ann", json_of(coast.plain(reports)))
    for (pause, is_waiting) in [(0ms, false), (500ms, false), (600ms, true)] {
      wait(pause)
      cue = ann.post("{rehearsal}/next", "")
      expect cue.text_at("status") == "read" and cue.int_at("line.number") == 1
      expect cue.text_at("line.text") == "shaking 5 in Hilltop."
      expect cue.json_at("is_urgent_waiting") == "{is_waiting}"
    }

    expect ann.post("{rehearsal}/lines/1/interrupt", "").status() == 204
    for (number, text) in [(2, "tsunami A in Gull Bay."), (3, "shaking 5 in Hilltop.")] {
      cue = ann.post("{rehearsal}/next", "")
      expect cue.text_at("line.text") == text and cue.json_at("is_urgent_waiting") == "false"
      wait(1_100ms)
      expect ann.post("{rehearsal}/lines/{number}/confirm", "").status() == 204
    }

    last = ann.post("{rehearsal}/next", "")
    expect last.text_at("status") == "nothing" and last.json_at("is_urgent_waiting") == "false"
  })
}

// Asks for a line, confirms it half a second later, and waits for as long again.
fn read_line(announcer: TestClient, rehearsal: Str) -> Text {
  cue = announcer.post("{rehearsal}/next", "")
  wait(500ms)
  expect announcer.post("{rehearsal}/lines/{cue.int_at("line.number")}/confirm", "").status() == 204
  wait(500ms)
  cue.text_at("line.text")
}

test "a line whose figure comes back is shown again, and is still a turn if it's interrupted" {
  with_server(() => {
    ann = sign_up("ann")
    rehearsal = assign(ann, "ann", json_of(coast.plain([
      samples.report(0, "shaking", "Hilltop", "5"),
      samples.report(0, "shaking", "Portsea", "4"),
      samples.report(1, "shaking", "Hilltop", "6"),
      samples.report(2, "shaking", "Hilltop", "5"),
    ])))

    words = `"shaking 5 in Hilltop."`
    for (pause, status, text) in [
      (0s, "read", words),
      (1s, "superseded", "null"),
      (1s, "read", words),
    ] {
      wait(pause)
      cue = ann.post("{rehearsal}/next", "")
      expect cue.text_at("status") == status and cue.json_at("line.text") == text
      expect cue.int_at("line.number") == 1
    }

    wait(500ms)
    expect ann.post("{rehearsal}/lines/1/interrupt", "").status() == 204
    wait(500ms)
    expect read_line(ann, rehearsal) == "shaking 4 in Portsea."
    expect read_line(ann, rehearsal) == "shaking 5 in Hilltop."
  })
}

test "a reminder's topic is urgent, but it's an ordinary line, so a warning is signalled" {
  with_server(() => {
    ann = sign_up("ann")
    topics = [coast.scaled_tsunami(), coast.new_topic("fire", repeat_seconds: 1)]
    reports = [
      samples.report(0, "fire", "Portsea", "A"),
      samples.report(3, "tsunami", "Hilltop", "3"),
    ]
    rehearsal = assign(ann, "ann", json_of(coast.script(topics, reports)))
    expect read_line(ann, rehearsal) == "fire A in Portsea."
    for is_waiting in [false, true] {
      wait(1s)
      cue = ann.post("{rehearsal}/next", "")
      expect cue.text_at("line.text") == "Again fire A in Portsea."
        and cue.int_at("line.number") == 2
      expect cue.text_at("line.kind") == "reminder" and cue.json_at("line.is_urgent") == "true"
      expect cue.json_at("is_urgent_waiting") == "{is_waiting}"
    }
  })
}

test "figures that differ only by an invisible character are different figures" {
  with_server(() => {
    ann = sign_up("ann")
    rehearsal = assign(ann, "ann", json_of(coast.plain([
      samples.report(0, "shaking", "Hilltop", "5"),
      samples.report(1, "shaking", "Hilltop", "5\u{2060}"),
    ])))

    expect read_line(ann, rehearsal) == "shaking 5 in Hilltop."
    expect read_line(ann, rehearsal) == "shaking 5\u{2060} not 5 in Hilltop."
  })
}

test "each line names its source, and so do the transcript and the drill after a restart" {
  with_server(() => {
    ann = sign_up("ann")
    rehearsal = assign(ann, "ann", sourced_json())
    lines = ["shaking 5 in the coast, says the Survey.", "shaking 3 in Hilltop, says a caller."]
    for index, text in lines {
      expect ann.post("{rehearsal}/next", "").text_at("line.text") == text
      wait(1s)
      expect ann.post("{rehearsal}/lines/{index + 1}/confirm", "").status() == 204
    }

    power_loss()
    start([])
    transcript = ann.get("{rehearsal}/lines")
    for index, text in lines { expect transcript.text_at("lines.{index}.text") == text }
    drill = ann.get("/drills/{ann.get(rehearsal).text_at("drill")}")
    expect drill.text_at("reports.0.source") == "the Survey"
    expect drill.text_at("reports.1.source") == "a caller"
  })
}

test "only the announcer gets lines and says what was read" {
  with_server(() => {
    (tom, ann, eve) = (sign_up("tom"), sign_up("ann"), sign_up("eve"))
    rehearsal = assign(tom, "ann")
    expect ann.post("{rehearsal}/lines/1/confirm", "").status() == 404
    _ = ann.post("{rehearsal}/next", "")
    for action in ["next", "lines/1/confirm", "lines/1/interrupt"] {
      expect tom.post("{rehearsal}/{action}", "").status() == 403
      expect eve.post("{rehearsal}/{action}", "").status() == 404
    }
  })
}

test "two prompters at once are given one line, and only one verdict on it counts" {
  with_server(() => {
    ann = sign_up("ann")
    rehearsal = assign(ann, "ann")
    verdicts = ["confirm", "interrupt"]
    statuses = simulate(only: [], () => {
      cues = tasks.map_index(2, _ => ann.post("{rehearsal}/next", ""))
      expect cues.all(cue => cue.int_at("line.number") == 1)
      tasks.map_index(2, i => ann.post("{rehearsal}/lines/1/{verdicts[i]}", "").status())
    })

    expect statuses.sorted() == [204, 409]
    wait(10s)
    expect (ann.post("{rehearsal}/next", "").text_at("line.kind") == "correction")
      == (statuses[0] == 204)
  })
}

test "whatever fails, an acknowledged confirmation still leads to its correction" {
  with_server(() => {
    ann = sign_up("ann")
    rehearsal = assign(ann, "ann")
    _ = ann.post("{rehearsal}/next", "")
    reply = simulate(() => ann.post("{rehearsal}/lines/1/confirm", ""))
    if reply.end is not :status(204) {
      expect ann.post("{rehearsal}/lines/1/confirm", "").status() == 204
    }

    // One of the faults sets the clock back, and the rehearsal's time may then stand still a while.
    wait_for(2m, () => ann.post("{rehearsal}/next", "").text_at("status") != "nothing")
    expect ann.post("{rehearsal}/next", "").text_at("line.text")
      == "Correction: intensity 6 in Port, not 5."
  })
}

// Requests take a few simulated milliseconds each.
fn whole_seconds(reply: Reply, path: Str) -> Int {
  reply.json_at(path).cut('.').0.to_int() else panic("it isn't a number")
}

test "the report says how long each area waited, and stands still once the rehearsal finishes" {
  with_server(() => {
    (tom, ann) = (sign_up("tom"), sign_up("ann"))
    rehearsal = assign(tom, "ann")
    expect ann.get("{rehearsal}/waits").text_at("error") == "not_started"
    expect ann.post("{rehearsal}/finish", "").text_at("error") == "not_started"

    _ = ann.post("{rehearsal}/next", "")
    wait(4s)
    expect ann.get("{rehearsal}/waits").text_at("areas.0.topics.0.known") == "5"
    expect not ann.get("{rehearsal}/waits").body.contains(`"6"`)
    _ = ann.post("{rehearsal}/lines/1/confirm", "")
    wait(13s)
    _ = ann.post("{rehearsal}/next", "")
    expect tom.post("{rehearsal}/finish", "").status() == 204
    wait(1h)
    expect ann.get(rehearsal).text_at("stage") == "finished"
    expect ann.post("{rehearsal}/next", "").text_at("error") == "finished"
    expect ann.post("{rehearsal}/lines/2/confirm", "").text_at("error") == "finished"

    report = tom.get("{rehearsal}/waits")
    expect whole_seconds(report, "elapsed_seconds") == 17 and report.int_at("areas.size") == 5
    expect report.text_at("areas.0.name") == "Port"
      and report.json_at("areas.0.is_waiting") == "true"
    expect whole_seconds(report, "areas.0.longest_wait_seconds") == 7
    expect report.text_at("areas.0.topics.0.known") == "6"
      and report.text_at("areas.0.topics.0.heard") == "5"
    waits = ["first", "current", "longest", "total"].map(name => {
      whole_seconds(report, "areas.0.topics.0.{name}_wait_seconds")
    })

    expect waits == [4, 7, 7, 11]
    expect report.json_at("areas.0.topics.0.understated_seconds") == "null"
    expect report.json_at("areas.1.is_mentioned") == "true"
      and report.json_at("areas.1.is_waiting") == "false"
    expect whole_seconds(report, "areas.1.longest_wait_seconds") == 4
    expect report.json_at("areas.3")
      == `{"name":"Hill","is_mentioned":false,"is_waiting":false,"longest_wait_seconds":0,"topics":[]}`

    page = tom.get("{rehearsal}/waits?from=2&limit=2")
    expect page.text_at("areas.0.name") == "Cape" and page.int_at("next") == 4
    expect tom.get("{rehearsal}/waits?from=4&limit=2").json_at("next") == "null"
    expect tom.get("{rehearsal}/waits?from=9").int_at("areas.size") == 0
  })
}

test "the report says for how long listeners thought things were milder than they were" {
  with_server(() => {
    ann = sign_up("ann")
    reports = [
      samples.report(0, "shaking", "Hilltop", "3"),
      samples.report(2, "shaking", "Hilltop", "5"),
      samples.report(4, "shaking", "Hilltop", "4"),
    ]

    rehearsal = assign(ann, "ann", scaled_json(reports))
    lines = [
      ("shaking 3 in Hilltop.", 1s),
      ("shaking 5 not 3 in Hilltop.", 1s),
      ("shaking 4 not 5 in Hilltop.", 2s),
    ]

    for index, (text, length) in lines {
      expect ann.post("{rehearsal}/next", "").text_at("line.text") == text
      wait(length)
      expect ann.post("{rehearsal}/lines/{index + 1}/confirm", "").status() == 204
      wait(1s)
    }

    report = ann.get("{rehearsal}/waits")
    expect whole_seconds(report, "areas.3.topics.0.total_wait_seconds") == 4
    expect whole_seconds(report, "areas.3.topics.0.understated_seconds") == 2
  })
}

test "a figure that the waits have shown to be superseded stays so when the clock is set back" {
  with_server(() => {
    (tom, ann) = (sign_up("tom"), sign_up("ann"))
    rehearsal = assign(tom, "ann")
    _ = ann.post("{rehearsal}/next", "")
    wait(12s)
    expect each(tom, ann).get("{rehearsal}/waits").text_at("areas.0.topics.0.known") == "6"
    move_clock(0s - 1h)
    expect ann.post("{rehearsal}/next", "").text_at("status") == "superseded"
    expect whole_seconds(ann.get("{rehearsal}/waits"), "elapsed_seconds") == 12
  })
}

test "on a full disk, the waits are shown only for a rehearsal that has finished" {
  with_server(() => {
    ann = sign_up("ann")
    (running, finished) = (assign(ann, "ann"), assign(ann, "ann"))
    for path in ["{running}/next", "{finished}/next", "{finished}/finish"] {
      _ = ann.post(path, "")
    }

    wait(12s)
    set_disk_fault(:full)
    expect ann.get("{running}/waits").status() == 507
    expect ann.get("{finished}/waits").status() == 200
  })
}

test "the transcript has the words of every line but an open one" {
  with_server(() => {
    (tom, ann) = (sign_up("tom"), sign_up("ann"))
    rehearsal = assign(tom, "ann")
    for action in ["next", "lines/1/interrupt", "next"] { _ = ann.post("{rehearsal}/{action}", "") }
    lines = tom.get("{rehearsal}/lines")
    expect lines.text_at("lines.0.text") == "Intensity 5 in the coast."
    expect lines.text_at("lines.0.outcome") == "interrupted"
    expect lines.text_at("lines.1.outcome") == "open" and lines.json_at("lines.1.text") == "null"
    expect tom.get("{rehearsal}/lines?limit=1").int_at("next") == 1
    expect tom.get("{rehearsal}/lines?from=1").int_at("lines.0.number") == 2
    expect tom.post("{rehearsal}/finish", "").status() == 204
    expect tom.get("{rehearsal}/lines").body == lines.body
  })
}

type Steps = List<drawn.Step> where it.size <= 20

test "every reply in a generated rehearsal agrees with a plain model" (
  plan: drawn.Plan,
  steps: Steps,
) {
  with_server(() => {
    (tom, ann, scene) = (sign_up("tom"), sign_up("ann"), plan.scene())
    var session = Session(ann, assign(tom, "ann", json_of(scene.script())), scene)

    // The last lines take it past its last report.
    for step in steps + List.filled(11, drawn.Step.read_for(drawn.Pause { seconds: 4 })) {
      session.take_step(step)
    }
  })
}

// A script whose first minute is always the same. Its ending is listed first, so that it changes
// the positions of the other reports and figures.
fn script_with_ending(ending: [NewReport]) -> Text {
  var script = samples.script()
  warning = samples.report(5, "tsunami", "the coast", "1 m", "the harbour")
  script.reports = ending + script.reports + [warning]
  script.topics[1].news = `Leave {places}: waves of {value}, says {source}.`
  json_of(script)
}

test "nothing that the announcer is sent depends on reports that are still to come" {
  set_time_limit(5m)

  // After these steps the rehearsal hasn't started, has an open line, is caught up, or is finished.
  steps = [
    "next", "wait", "next", "lines/1/confirm", "next", "lines/2/confirm", "next",
    "lines/3/interrupt", "next", "lines/4/confirm", "next", "finish",
  ][..each(0, 3, 11, 12)]
  two_worlds.run(with_server, worlds => {
    (tom, ann) = (sign_up("tom"), sign_up("ann"))
    calm = script_with_ending([samples.report(60, "tsunami", "the coast", none, "the council")])
    grave = script_with_ending([
      samples.report(60, "tsunami", "the province", "9 m", "the Survey"),
      samples.report(60, "shaking", "Vale", "6"),
      samples.report(900, "shaking", "Port", "7"),
    ])

    drill = worlds.secretly_either(
      tom,
      [ann],
      () => tom.post("/drills", calm),
      () => tom.post("/drills", grave),
    )
    body = json.object().put("drill", drill.text_at("id")).put("announcer", "ann").finish()
    rehearsal = "/rehearsals/{tom.post("/rehearsals", body).text_at("id")}"
    for step in steps {
      if step == "wait" {
        wait(12s)
      } else {
        expect ann.post("{rehearsal}/{step}", "").status() < 300
      }
    }
  })
}

test "a report is still hidden a moment before its time" {
  with_server(() => {
    (tom, ann) = (sign_up("tom"), sign_up("ann"))
    rehearsal = assign(tom, "ann")
    _ = ann.post("{rehearsal}/next", "")
    wait(9_900ms)
    expect ann.post("{rehearsal}/next", "").text_at("status") == "read"
    expect not ann.get("{rehearsal}/waits").body.contains(`"6"`)
    wait(100ms)
    expect ann.get("{rehearsal}/waits").text_at("areas.0.topics.0.known") == "6"
  })
}

fn set_up_customer(name: Str) -> Customer {
  (trainer, spare) = (sign_up(name), log_in(name))
  expect trainer.post("/drills", samples.script_json("{name}'s quake")).status() == 201
  report = samples.report(0, "tsunami", "Portsea", "1", "{name}'s harbour")
  scaled = scaled_json([report], "{name}'s scaled quake")
  expect trainer.post("/drills", scaled).status() == 201
  rehearsal = assign(trainer, name, samples.script_json("{name}'s other quake"))
  for action in ["next", "lines/1/interrupt", "next", "lines/2/confirm"] {
    expect trainer.post("{rehearsal}/{action}", "").status() < 300
  }

  Customer { people: [trainer], leavers: [(spare, spare.new_request("POST", "/logout", ""))] }
}

test "each route keeps customers apart" {
  set_time_limit(5m)

  // A trainer may name any member as the announcer, which is how a rehearsal is shared.
  access_test.run(with_server, set_up_customer, [:shared_input("POST /rehearsals", "announcer")])
}

test "no sequence of requests breaks a rule" (seed: request_search.Seed) {
  request_search.run(with_server, seed, set_up_customer)
}

test "an old session needs the password to delete the account" {
  with_server(() => {
    ann = sign_up("ann")
    wait(day)
    expect ann.delete("/me").status() == 403
    expect ann.call("DELETE", "/me", `{"password":"ann password"}`).status() == 204
  })
}
