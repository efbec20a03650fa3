// A sentence for the announcer, and what became of it.
import ./drill { Drill, Figure, Report }
import ./template { Slot, Template }
import ./topic { Topic }
import ./spec/fairness { concerns, contradicts, took_a_turn, was_overtaken }

pub type Statement =
  | news(Figure)
  | correction(previous: Figure, figure: Figure)
  | withdrawal(previous: Figure)
  | reminder(Figure)

// What a listener believes after hearing it.
pub fn Statement.figure(self) -> Figure? {
  match self {
    :news(figure) | :correction(_, figure) | :reminder(figure) => figure
    :withdrawal(_) => none
  }
}

// The topic's approved sentence for it.
pub fn Statement.template(self, drill: Drill, topic: Size) -> Template {
  Topic { news, correction, withdrawal, urgent, scale, .. } = drill.topics[topic]
  match self {
    :news(_) => news
    :correction(previous, figure) => {
      is_rise = drill.level(topic, figure) > drill.level(topic, previous)
      directed = if is_rise { scale?.raised } else { scale?.lowered }
      directed else correction
    }
    :withdrawal(_) => withdrawal
    :reminder(_) => urgent?.reminder else panic("only urgent topics are repeated")
  }
}

// `topic`, `places` and `cited` are positions in the drill's lists. `cited` is the report whose
// source it names, if its template has that slot. It's kept so that no later report changes the
// words.
pub data Sentence { topic: Size, statement: Statement, places: List<Size>, cited: Size? = none }

// Every time is measured from the start of the rehearsal.
pub type Outcome = open | confirmed(at: Duration) | interrupted(at: Duration)

pub data Line { sentence: Sentence, offered_at: Duration, outcome: Outcome = :open }

// When the line was interrupted, if a report had given one of its areas another figure since it was
// offered. Such a line is unheard, but it has had its turn. Otherwise a figure that changes faster
// than it can be read would be offered for ever, and nothing else would.
pub fn Line.overtaken_at(self, drill: Drill) -> Duration? {
  claim (result is not none) == was_overtaken(drill, self)

  :interrupted(at) = @outcome else return none
  from = drill.reports.partition_point(report => report.at <= @offered_at)
  until = drill.reports.partition_point(report => report.at <= at)
  if from < until and @sentence.is_contradicted(drill, from, until) { at } else { none }
}

pub fn Line.took_turn(self, drill: Drill) -> Bool {
  claim result == took_a_turn(drill, self)

  @outcome is :confirmed(_) or @overtaken_at(drill) is not none
}

// Whether a report in this range of positions gives one of the areas another figure. It goes
// backwards, since only an area's last report at each instant counts.
fn Sentence.is_contradicted(self, drill: Drill, from: Size, until: Size) -> Bool {
  proved require from < until <= drill.reports.size
  proved require every later in until..drill.reports.size {
    drill.reports[later].at > drill.reports[until - 1].at
  }

  claim result == any index in from..until { contradicts(drill, index, self) }

  // This saves going through the areas for most lines.
  if drill.reports[from..until].all(it => it.topic != @topic or it.figure == @statement.figure()) {
    return false
  }

  var next_report_at = List.filled<Duration?>(drill.places.area_count(), none)
  for index in reverse from..until {
    invariant are_next_times(next_report_at, drill, self, index, until)

    report = drill.reports[index]
    if report.topic != @topic { continue }
    if report.figure != @statement.figure() and @is_last_somewhere(drill, report, next_report_at) {
      return true
    }

    @note_report(drill, report, edit next_report_at)
  }

  false
}

// Whether `times` has when each area's first report is, among those in this range of positions.
spec fn are_next_times(
  times: [Duration?],
  drill: Drill,
  sentence: Sentence,
  from: Int,
  until: Int,
) -> Bool {
  0 <= from <= until <= drill.reports.size and every area, time in times {
    (every later in from..until {
      if concerns(drill, drill.reports[later], sentence, area) {
        time is some(at) and at <= drill.reports[later].at
      }
    })
      and if time is some(at) {
        any later in from..until {
          drill.reports[later].at == at and concerns(drill, drill.reports[later], sentence, area)
        }
      }
  }
}

// Whether the report shares an area with the sentence whose next report isn't at the same instant.
fn Sentence.is_last_somewhere(self, drill: Drill, report: Report, times: [Duration?]) -> Bool {
  proved require report.topic == @topic
  claim result == any area: Int {
    concerns(drill, report, self, area)
      and not (times.get(area) is some(some(at)) and at == report.at)
  }

  for named in @places {
    (first, end) = drill.places.overlap(named, report.place)
    for area in first..end {
      if times[area] != report.at { return true }
    }
  }

  false
}

// Gives the report's time to each area that it shares with the sentence.
fn Sentence.note_report(self, drill: Drill, report: Report, edit times: [Duration?]) {
  proved require report.topic == @topic
  claim every area, time in times {
    time == if concerns(drill, report, self, area) { some(report.at) } else { (old times)[area] }
  }

  for named in @places {
    (first, end) = drill.places.overlap(named, report.place)
    for area in first..end { times[area] = report.at }
  }
}

// The words to read out, which come from the trainer's script alone.
pub fn Sentence.words(self, drill: Drill) -> Text {
  names = drill.name_list.join(@places.map(place => drill.places.all[place].name))
  var slots: List<(Slot, Str)> = [(:places, names)]
  if @statement.figure() is some(figure) { slots.push((:value, drill.figures[figure])) }
  if @statement is :correction(previous, _) | :withdrawal(previous) {
    slots.push((:previous, drill.figures[previous]))
  }

  if @cited is some(report) {
    source = drill.reports[report].source else panic("every report on this topic has a source")
    slots.push((:source, source))
  }

  @statement.template(drill, @topic).fill(slots)
}
