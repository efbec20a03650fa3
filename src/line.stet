// A sentence for the announcer, and what became of it.
import ./drill { Drill, Figure }

pub type Statement =
  | news(Figure)
  | correction(previous: Figure, figure: Figure)
  | withdrawal(previous: Figure)
  | reminder(Figure)

// What a listener believes after hearing it.
pub fn Statement.figure(self) -> Figure? {
  match self {
    :news(figure) | :correction(_, figure) | :reminder(figure) => figure
    :withdrawal(_) => none
  }
}

// `topic` and `places` are positions in the drill's lists.
pub data Sentence { topic: Size, statement: Statement, places: List<Size> }

// Every time is measured from the start of the rehearsal.
pub type Outcome = open | confirmed(at: Duration) | interrupted(at: Duration)

pub data Line { sentence: Sentence, offered_at: Duration, outcome: Outcome = :open }

// The words to read out, which come from the trainer's script alone.
pub fn Sentence.words(self, drill: Drill) -> Text {
  topic = drill.topics[@topic]
  names = drill.name_list.join(@places.map(place => drill.places.all[place].name))
  match @statement {
    :news(figure) => topic.news.fill([(:places, names), (:value, drill.figures[figure])])
    :correction(previous, figure) => topic.correction.fill([
      (:places, names),
      (:value, drill.figures[figure]),
      (:previous, drill.figures[previous]),
    ])
    :withdrawal(previous) =>
      topic.withdrawal.fill([(:places, names), (:previous, drill.figures[previous])])
    :reminder(figure) => {
      urgent = topic.urgent else panic("only urgent topics are repeated")
      urgent.reminder.fill([(:places, names), (:value, drill.figures[figure])])
    }
  }
}
