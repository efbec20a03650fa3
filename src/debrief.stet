// The routes that end a rehearsal and show how it went, for its trainer and its announcer.
import json { Json }
import time
import server/http { Request, Response, SignedIn }
import server/verbs { Verbs }
import ./access { Viewer }
import ./board { Board }
import ./drill { Drill }
import ./prompter { LineView, view_line }
import ./standing { Standing }
import ./state { database, State }
import ./transcript { Transcript }

pub fn add_routes(edit router: http.Router<Text>) {
  router.write("POST /rehearsals/:id/finish", finish)
  router.read("GET /rehearsals/:id/lines", list_lines)
  router.write("GET /rehearsals/:id/waits", list_waits)
}

// A line that's still open stays so, and counts as unheard.
fn finish(caller: SignedIn<Text>, request: Request, id: Str) -> Response {
  database.write(request, caller, (state, tx) => {
    seat = access.seat(state, access.writer_for(tx), id)
    var stopwatch = copy seat.rehearsal.stopwatch
    stopwatch.finish(tx.now)
    seat.save_stopwatch(edit state, stopwatch)
    http.empty(204)
  })
}

type PageSize = Int where 1 <= it <= 200
pub data Page is http.Query { from: Size = 0, limit: PageSize = 200 }

// Where the page ends in a list of `size` items.
fn Page.end(self, size: Int) -> Int { min(@from + @limit, size) }

// Where the following page starts, if there is one.
fn Page.next(self, size: Int) -> Int? {
  if @end(size) < size { @end(size) } else { none }
}

pub data LineList { lines: List<LineView>, next: Int? }
pub LineList is Json { writes_null = true }

fn list_lines(caller: SignedIn<Text>, request: Request, id: Str, page: Page) -> LineList {
  database.read(request, state => lines_reply(state, access.viewer_for(caller), id, page))
}

pub fn lines_reply(state: State, viewer: Viewer, id: Str, page: Page) -> LineList {
  seat = access.seat(state, viewer, id)
  view_lines(seat.drill(state), seat.transcript(state), page)
}

fn view_lines(drill: Drill, transcript: Transcript, page: Page) -> LineList {
  var lines = List<LineView>()
  for index in page.from..page.end(transcript.lines.size) {
    lines.push(view_line(drill, index + 1, transcript.lines[index]))
  }

  LineList { lines, next: page.next(transcript.lines.size) }
}

pub data WaitReport { elapsed_seconds: time.Seconds, areas: List<AreaWaits>, next: Int? }
pub WaitReport is Json { writes_null = true }

data AreaWaits is Json {
  name: Text,
  is_mentioned: Bool,
  is_waiting: Bool,
  longest_wait_seconds: time.Seconds,
  topics: List<TopicWaits>,
}

data TopicWaits {
  topic: Text,
  known: Text?,
  heard: Text?,
  first_wait_seconds: time.Seconds,
  current_wait_seconds: time.Seconds,
  longest_wait_seconds: time.Seconds,
  total_wait_seconds: time.Seconds,
  understated_seconds: time.Seconds?,
}

TopicWaits is Json { writes_null = true }

fn list_waits(caller: SignedIn<Text>, request: Request, id: Str, page: Page) -> WaitReport {
  // The time is saved before it's shown. Otherwise a clock that was set back could return the
  // rehearsal to a figure that this reply had shown to be superseded.
  database.change(caller, (state, tx) => {
    seat = access.seat(state, access.writer_for(tx), id)
    var stopwatch = copy seat.rehearsal.stopwatch
    if stopwatch.stage is :running {
      stopwatch.run(tx.now)
      seat.save_stopwatch(edit state, stopwatch)
    }
  })

  database.read(request, state => waits_reply(state, access.viewer_for(caller), id, page))
}

pub fn waits_reply(state: State, viewer: Viewer, id: Str, page: Page) -> WaitReport {
  seat = access.seat(state, viewer, id)
  seat.rehearsal.stopwatch.require_started()  // Or this would give away the opening reports.
  view_waits(seat.drill(state), seat.transcript(state), seat.rehearsal.stopwatch.elapsed, page)
}

fn view_waits(drill: Drill, transcript: Transcript, elapsed: Duration, page: Page) -> WaitReport {
  standings = board.at(drill, transcript.lines, elapsed)
  var areas = List<AreaWaits>()
  for area in page.from..page.end(drill.places.area_count()) {
    areas.push(view_area(drill, standings, area))
  }

  WaitReport { elapsed_seconds: elapsed, areas, next: page.next(drill.places.area_count()) }
}

fn view_area(drill: Drill, standings: Board, area: Int) -> AreaWaits {
  var view = AreaWaits {
    name: drill.places.area_names[area],
    is_mentioned: false,
    is_waiting: false,
    longest_wait_seconds: 0s,
    topics: [],
  }

  for topic, areas in standings {
    standing = areas[area]
    if standing.heard.at is not none { view.is_mentioned = true }
    if standing.is_waiting() { view.is_waiting = true }
    view.longest_wait_seconds = max(view.longest_wait_seconds, standing.waits.longest)
    if standing.has_had_news() { view.topics.push(view_topic(drill, topic, standing)) }
  }

  view
}

fn view_topic(drill: Drill, topic: Int, standing: Standing) -> TopicWaits {
  TopicWaits {
    topic: drill.topics[topic].name,
    known: standing.known.figure.map(figure => drill.figures[figure]),
    heard: standing.heard.figure.map(figure => drill.figures[figure]),
    first_wait_seconds: standing.waits.first,
    current_wait_seconds: standing.waits.current,
    longest_wait_seconds: standing.waits.longest,
    total_wait_seconds: standing.waits.total,
    understated_seconds: drill.topics[topic].scale.map(_ => standing.waits.understated),
  }
}
