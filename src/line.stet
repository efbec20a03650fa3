// A sentence for the announcer, and what became of it.
import ./drill { Drill, Figure, Report }
import ./turns { disagrees, took_a_turn, was_overtaken }

pub type Statement =
  | news(Figure)
  | correction(previous: Figure, figure: Figure)
  | withdrawal(previous: Figure)
  | reminder(Figure)

// What a listener believes after hearing it.
pub fn Statement.figure(self) -> Figure? {
  match self {
    :news(figure) | :correction(_, figure) | :reminder(figure) => figure
    :withdrawal(_) => none
  }
}

// `topic` and `places` are positions in the drill's lists.
pub data Sentence { topic: Size, statement: Statement, places: List<Size> }

// Every time is measured from the start of the rehearsal.
pub type Outcome = open | confirmed(at: Duration) | interrupted(at: Duration)

pub data Line { sentence: Sentence, offered_at: Duration, outcome: Outcome = :open }

// When the line was interrupted, if a report had disagreed with it since it was offered. Such a
// line is unheard, but it has had its turn. Otherwise a figure that changes faster than it can be
// read would be offered for ever, and nothing else would.
pub fn Line.overtaken_at(self, drill: Drill) -> Duration? {
  claim (result is not none) == was_overtaken(drill, self)

  :interrupted(at) = @outcome else return none
  from = drill.reports.partition_point(report => report.at <= @offered_at)
  for report in drill.reports[from..] {
    if report.at > at { break }
    if @sentence.disagrees_with(drill, report) { return at }
  }

  none
}

pub fn Line.took_turn(self, drill: Drill) -> Bool {
  claim result == took_a_turn(drill, self)

  @outcome is :confirmed(_) or @overtaken_at(drill) is not none
}

fn Sentence.disagrees_with(self, drill: Drill, report: Report) -> Bool {
  claim result == disagrees(drill, report, self)

  report.topic == @topic
    and report.figure != @statement.figure()
    and @places.any(place => drill.places.overlap(place, report.place))
}

// The words to read out, which come from the trainer's script alone.
pub fn Sentence.words(self, drill: Drill) -> Text {
  topic = drill.topics[@topic]
  names = drill.name_list.join(@places.map(place => drill.places.all[place].name))
  match @statement {
    :news(figure) => topic.news.fill([(:places, names), (:value, drill.figures[figure])])
    :correction(previous, figure) => topic.correction.fill([
      (:places, names),
      (:value, drill.figures[figure]),
      (:previous, drill.figures[previous]),
    ])
    :withdrawal(previous) =>
      topic.withdrawal.fill([(:places, names), (:previous, drill.figures[previous])])
    :reminder(figure) => {
      urgent = topic.urgent else panic("only urgent topics are repeated")
      urgent.reminder.fill([(:places, names), (:value, drill.figures[figure])])
    }
  }
}
