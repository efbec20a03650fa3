// Runs the largest drill that's allowed through the built server, and kills it on the way. Every
// report covers every area, which is the most work for each line. It's run plain, then with the
// longest scale on every topic, and then with the longest source in every report and line. Then
// it runs a rehearsal with the most lines that are allowed.
import exec
import json { Json }
import settings
import web

data Login is Json { name: Text, password: Text }
data Joined is Json { token: Text }
data Saved is Json { id: Text }
data Line is Json { number: Int, text: Text }
data Cue is Json { line: Line }
data Lines is Json { lines: List<Line>, next: Int? }
data Area is Json { is_mentioned: Bool, is_waiting: Bool }
data Waits is Json { areas: List<Area>, next: Int? }

const town_count = 1_999
const topic_count = 20
const report_count = 5_000
const scale_size = 20
const line_count = 5_000

type Extra = plain | scales | sources

fn start() -> exec.Child {
  program = settings.program("PROGRAM") else panic("PROGRAM isn't set")
  options = exec.Start { output: :pipe, error: :inherit, overrides: exec.any_environment() }
  :started(server) = exec.start(program, options) else panic("the server didn't start")
  if Exec.stream(server, :output)?.next() is none { panic("the server didn't start") }
  server
}

fn figure(report: Int) -> Text { "{report}".pad_start(80, '0') }

fn source(report: Int) -> Text { "{report}".pad_start(80, 's') }

fn value(report: Int, extra: Extra) -> Text {
  figure(if extra is :scales { report / topic_count % scale_size } else { report })
}

fn largest_script(extra: Extra) -> Text {
  ending = if extra is :sources { `, says {source}` } else { "" }
  scale = if extra is :scales { some(List.filled_by(scale_size, i => figure(i))) } else { none }
  towns =
    List.filled_by(town_count, i => json.object().put("name", "Town {i}".pad_end(80, '.')).finish())
  topics = List.filled_by(topic_count, i => {
    json.object()
      .put("name", "topic {i}")
      .put("news", `{value} in {places}` + ending)
      .put("correction", `{value}, not {previous}, in {places}`)
      .put("withdrawal", `Not {previous} in {places}`)
      .put("scale", scale)
      .finish()
  })

  reports = List.filled_by(report_count, i => {
    json.object()
      .put("at_seconds", 0)
      .put("topic", "topic {i % topic_count}")
      .put("place", "Everywhere")
      .put("value", value(i, extra))
      .put("source", if extra is :sources { some(source(i)) } else { none })
      .finish()
  })

  """
    \{"title": "Largest", "places": [\{"name": "Everywhere", "places": [{towns.join(",")}]}],
    "topics": [{topics.join(",")}], "reports": [{reports.join(",")}]}
    """
}

fn join(name: Str) -> web.Client {
  url = settings.url("URL") else panic("URL isn't set")
  var api = web.Client { site: web.site(url) }
  login = Login { name, password: "a long password" }
  api.auth = web.bearer_from_secret(api.post_json<Joined>("/join", json.encode(login)).token, url)
  api
}

// Returns the id of a new rehearsal of the script.
fn assign(api: web.Client, script: Str) -> Text {
  drill = api.post_json<Saved>("/drills", script).id
  api.post_json<Saved>("/rehearsals", json.object().put("drill", drill).finish()).id
}

fn stop(take server: exec.Child) {
  if exec.stop(server, :term, 10s) is not :exited(0) { panic("the server didn't stop cleanly") }
}

fn rehearse(extra: Extra) {
  var server = start()
  api = join(extra.name)
  id = assign(api, largest_script(extra))

  var read = List<Line>()
  for topic in 0..topic_count {
    line = api.post_json<Cue>("/rehearsals/{id}/next", "\{}").line
    latest = report_count - topic_count + topic
    ending = if extra is :sources { ", says {source(latest)}" } else { "" }
    if line.text != "{value(latest, extra)} in Everywhere{ending}" {
      panic("a line doesn't have the latest report's words")
    }

    _ = api.request("/rehearsals/{id}/lines/{line.number}/confirm", web.Request { method: "POST" })
    read.push(line)
  }

  _ = exec.stop(server, :kill, 0s)
  server = start()
  if api.get_json<Lines>("/rehearsals/{id}/lines").lines != read { panic("a line was lost") }

  var areas = List<Area>(), next: Int? = 0
  while next is some(from) {
    page = api.get_json<Waits>("/rehearsals/{id}/waits?from={from}")
    areas.extend(page.areas)
    next = page.next
  }

  if areas != List.filled(town_count, Area { is_mentioned: true, is_waiting: false }) {
    panic("an area is missing or still waiting")
  }

  stop(server)
}

const one_fire = `
  {"title": "Fire", "places": [{"name": "Portsea"}],
  "topics": [{"name": "fire", "news": "fire {value} in {places}.",
    "correction": "fire {value} not {previous} in {places}.",
    "withdrawal": "fire no {previous} in {places}.",
    "urgent": {"repeat_seconds": 60, "reminder": "Again fire {value} in {places}."}}],
  "reports": [{"at_seconds": 0, "topic": "fire", "place": "Portsea", "value": "A"}]}
  `

fn run_out_of_lines() {
  server = start()
  api = join("restless")
  id = assign(api, one_fire)
  for number in 1..=line_count {
    _ = api.post_json<Cue>("/rehearsals/{id}/next", "\{}")
    _ = api.request("/rehearsals/{id}/lines/{number}/interrupt", web.Request { method: "POST" })
  }

  :response(refusal) = api.send("/rehearsals/{id}/next", web.Request { method: "POST" })
    else panic("the server didn't answer")
  if refusal.status != 409 or refusal.json().at("error").text() != "too_many_lines" {
    panic("one line too many wasn't refused")
  }

  _ = api.request("/rehearsals/{id}/finish", web.Request { method: "POST" })
  var lines = List<Line>(), next: Int? = 0
  while next is some(from) {
    page = api.get_json<Lines>("/rehearsals/{id}/lines?from={from}")
    lines.extend(page.lines)
    next = page.next
  }

  if lines != List.filled_by(line_count, i => Line { number: i + 1, text: "fire A in Portsea." }) {
    panic("a line was lost")
  }

  stop(server)
}

fn main() {
  for extra in Extra.all { rehearse(extra) }
  run_out_of_lines()
}
