import error
import ./samples { report }
import ./template { TemplateText }
import ./topic { NewUrgency }
import ./transcript { Transcript }

// Returns the field that's refused once the sample script has been changed, or none.
fn mistake(change: fn(edit Script)) -> Text? {
  var script = samples.script()
  change(edit script)
  _ = Drill(script) catch error.Error(e) { return error.field_of(e) }
  none
}

test "a drill has 1 to 20 topics, with different names" {
  topics = List.filled_by(21, i => NewTopic { ..samples.shaking(), name: Phrase("topic {i}") })
  expect mistake(script => script.topics.extend(topics[..18])) is none
  expect mistake(script => script.topics.extend(topics[..19])) == "topics"
  expect mistake(script => script.topics.clear()) == "topics"
  expect mistake(script => script.topics.push(samples.shaking())) == "topics[2].name"
}

test "a correction and a withdrawal have to name the figure that was heard" {
  expect mistake(script => script.topics[0].correction = `{value} in {places}`)
    == "topics[0].correction"
  expect mistake(script => script.topics[1].withdrawal = `All clear in {places}`)
    == "topics[1].withdrawal"
}

test "news can't name a superseded figure" {
  expect mistake(script => script.topics[0].news = `{previous} or {value} in {places}`)
    == "topics[0].news"
}

test "a report names a known topic and place, and has a value or null" {
  expect mistake(script => script.reports[1].topic = Phrase("fire")) == "reports[1].topic"
  expect mistake(script => script.reports[1].place = Phrase("Atlantis")) == "reports[1].place"
  expect mistake(script => script.reports[1].value = none) == "reports[1].value"
  expect mistake(script => script.reports[1].value = some(none)) is none
}

fn numbers(count: Size) -> List<Phrase> { List.filled_by(count, i => Phrase("{i + 1}")) }

test "a scale has 2 to 20 different figures" {
  expect mistake(script => script.topics[1].scale = numbers(each(2, 20))) is none
  expect mistake(script => script.topics[1].scale = numbers(each(0, 1, 21))) == "topics[1].scale"
  expect mistake(script => script.topics[1].scale = samples.phrases(["3", "6", "3"]))
    == "topics[1].scale[2]"
}

test "a template for a rise or a fall needs a scale" {
  wording = `{value}, from {previous}, in {places}`
  expect mistake(script => script.topics[0].raised = wording) == "topics[0].raised"
  expect mistake(script => script.topics[1].lowered = wording) == "topics[1].lowered"
}

// Shaking has the scale 1 to 7, and tsunami has none.
fn mistake_in_report(topic: Str, value: Str?) -> Text? {
  mistake(script => {
    script.topics[0].scale = numbers(7)
    script.reports.push(report(0, topic, "Bay", value))
  })
}

test "a report gives a figure of its own topic's scale exactly, or null" {
  expect mistake_in_report("shaking", "7") is none and mistake_in_report("shaking", none) is none
  expect mistake_in_report("shaking", each("8", "7.0", " 7")) == "reports[2].value"
  expect mistake_in_report("tsunami", "8") is none
}

const template_paths: List<Text> = [
  "news", "correction", "withdrawal", "urgent.reminder", "raised", "lowered",
]

// Tsunami has every template, and the one at `path` ends with `ending`. The report is the third,
// after two on shaking that have no source.
fn mistake_with_ending(path: Str, ending: Str, third: NewReport) -> Text? {
  (told, changed) = (`{places} {value}`, `{places} {value} {previous}`)
  var texts: List<Text> = [told, changed, `{places} {previous}`, told, changed, changed]
  texts[template_paths.find(path) else panic("no such template")].add(ending)
  mistake(script => {
    script.topics[1] = NewTopic {
      name: Phrase("tsunami"),
      news: TemplateText(texts[0]),
      correction: TemplateText(texts[1]),
      withdrawal: TemplateText(texts[2]),
      urgent: NewUrgency { repeat_seconds: 30, reminder: TemplateText(texts[3]) },
      scale: numbers(2),
      raised: TemplateText(texts[4]),
      lowered: TemplateText(texts[5]),
    }

    script.reports.push(third)
  })
}

test "any template may name the source, once at most" {
  (path, sourced) = (each(template_paths), report(0, "tsunami", "Bay", "1", "a caller"))
  expect mistake_with_ending(path, `{source}`, sourced) is none
  expect mistake_with_ending(path, `{source} {source}`, sourced) == "topics[1].{path}"
}

test "if any of a topic's templates names the source, each of its reports needs one" {
  (path, unsourced) = (each(template_paths), report(0, "tsunami", "Bay", each(some("1"), none)))
  expect mistake_with_ending(path, `{source}`, unsourced) == "reports[2].source"
  expect mistake_with_ending(path, "", unsourced) is none
}

test "a drill has 1 to 5,000 reports" {
  expect mistake(script => script.reports.grow_to(5_000, report(0, "shaking", "Bay", "4"))) is none
  expect mistake(script => script.reports.grow_to(5_001, report(0, "shaking", "Bay", "4")))
    == "reports"
  expect mistake(script => script.reports.clear()) == "reports"
}

test "reports are put in order of time, and a tie keeps the trainer's order" {
  drill = samples.drill_with([
    report(9, "shaking", "Bay", "5"),
    report(2, "tsunami", "the coast", "3 m"),
    report(9, "shaking", "Bay", none),
    report(0, "shaking", "Hill", "5"),
  ])

  expect drill.figures == ["5", "3 m"]
  expect drill.reports.map(it => (it.at, drill.places.all[it.place].name, it.topic, it.figure)) == [
    (0s, "Hill", 0, some(0)),
    (2s, "the coast", 1, some(1)),
    (9s, "Bay", 0, some(0)),
    (9s, "Bay", 0, none),
  ]
}

test "the drill so far has the reports that have arrived, and only their figures" {
  drill = samples.drill_with([
    report(9, "shaking", "Bay", "7"),
    report(0, "shaking", "Hill", "5"),
    report(4, "shaking", "Hill", none),
    report(12, "tsunami", "Bay", "3 m"),
  ])

  expect drill.so_far(none).reports.is_empty() and drill.so_far(none).figures.is_empty()
  expect drill.so_far(8_999ms).reports == drill.reports[..2]
  expect drill.so_far(8_999ms).figures == ["", "5"]
  expect drill.so_far(9s).figures == ["7", "5"]
  expect drill.so_far(12s) == drill
}

test "a drill that was saved with text that's now refused still plays" {
  saved = Drill { ..samples.drill(), title: "\u{200b}", figures: ["5 ", "\u{2060}"] }
  var transcript = Transcript()
  :read(sentence) = transcript.cue(saved.so_far(0s), 0s).prompt else panic("a line is owed")
  expect sentence.words(saved) == "Intensity 5  in the coast."
}
