import error

fn news(text: Str) -> Template { Template(text, [:places, :value], "news") }

test "slots are filled in the template's order, and only once" {
  words: List<(Slot, Str)> = [(:places, `{value}`), (:value, "6")]
  expect news(`Intensity {value} in {places}.`).fill(words) == `Intensity 6 in {value}.`
  expect news(`{places}で震度{value}`).fill(words) == `{value}で震度6`
}

test "a template with a missing, repeated, unknown or broken slot is refused" {
  text = each(
    `Shaking in {places}.`,
    `{places} {value} {value}`,
    `{places} {value} {previous}`,
    `{places} {value} {source} {source}`,
    `{places} {value} {}`,
    `{places} {value`,
    `{places} {value}}`,
    `{{places} {value}`,
  )

  expect news(text) fails error.Error { status: 400, .. }
}
