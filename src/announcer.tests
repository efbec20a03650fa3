// Plays a rehearsal, for the tests that give its lines word for word.
import ./drill { Drill, Script }
import ./transcript { Transcript, Verdict }

// They settle each line `line_length` after it's offered. One that's superseded by then gets the
// verdict `if_superseded`, and the others are confirmed.
pub data Announcer {
  drill: Drill,
  if_superseded: Verdict = :confirmed,
  line_length: Duration = 1_100ms,
  transcript: Transcript = Transcript(),
}

// A line's words, and how things stood when it was settled.
data Reading { words: Text, is_superseded: Bool, is_urgent_waiting: Bool, verdict: Verdict }

// Returns none if there's nothing to say at `start`.
fn Announcer.read_line(edit self, start: Duration) -> Reading? {
  offer = @transcript.cue(@drill, start)
  expect not offer.is_urgent_waiting and offer.prompt is not :superseded
  :read(sentence) = offer.prompt else return none

  end = start + @line_length
  cue = @transcript.cue(@drill, end)
  is_superseded = cue.prompt is :superseded
  verdict: Verdict = if is_superseded { @if_superseded } else { :confirmed }
  @transcript.settle(@transcript.lines.size, verdict, end)
  Reading {
    words: sentence.words(@drill),
    is_superseded,
    is_urgent_waiting: cue.is_urgent_waiting,
    verdict,
  }
}

fn Reading.marked_words(self) -> Text {
  var words = copy @words
  if @is_superseded { words.add(" (superseded)") }
  if @is_urgent_waiting { words.add(" (urgent waiting)") }
  words
}

// The line that's asked for at each of these times, or "nothing". It's marked if by its end it's
// superseded, or an urgent one is waiting.
pub fn Announcer.read_at(edit self, times: [Duration]) -> List<Text> {
  times.map(start => @read_line(start)?.marked_words() else "nothing")
}

// The same for `count` lines in a row.
pub fn Announcer.read_from(edit self, start: Duration, count: Size) -> List<Text> {
  @read_at(List.filled_by(count, index => start + index * @line_length))
}

// The first `count` lines of a new rehearsal.
pub fn bulletin(written: Script, count: Size, if_superseded: Verdict) -> List<Text> {
  var announcer = Announcer { drill: Drill(written), if_superseded }
  announcer.read_from(0s, count)
}

// What listeners hear in the first `seconds`, if a line is asked for every five. Each comes after
// the second at which it was offered.
pub fn heard_within(seconds: Int, drill: Drill, if_superseded: Verdict) -> List<Text> {
  var announcer = Announcer { drill, if_superseded, line_length: 5s }, heard = List<Text>()
  for second in 0..seconds by 5 {
    reading = announcer.read_line(second * 1s) else continue
    if reading.verdict is :confirmed { heard.push("{second} {reading.words}") }
  }

  heard
}
