import error
import ./samples

// Returns the field that's refused once the sample script has been changed, or none.
fn mistake(change: fn(edit Script)) -> Text? {
  var script = samples.script()
  change(edit script)
  _ = Drill(script) catch error.Error(e) { return error.field_of(e) }
  none
}

test "a drill has 1 to 20 topics, with different names" {
  topics = List.filled_by(21, i => NewTopic { ..samples.shaking(), name: "topic {i}" })
  expect mistake(script => script.topics.extend(topics[..18])) is none
  expect mistake(script => script.topics.extend(topics[..19])) == "topics"
  expect mistake(script => script.topics.clear()) == "topics"
  expect mistake(script => script.topics.push(samples.shaking())) == "topics[2].name"
}

test "a correction and a withdrawal have to name the figure that was heard" {
  expect mistake(script => script.topics[0].correction = `{value} in {places}`)
    == "topics[0].correction"
  expect mistake(script => script.topics[1].withdrawal = `All clear in {places}`)
    == "topics[1].withdrawal"
}

test "news can't name a superseded figure" {
  expect mistake(script => script.topics[0].news = `{previous} or {value} in {places}`)
    == "topics[0].news"
}
