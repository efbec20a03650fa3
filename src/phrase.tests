// Puts drawn text in every field of a script that's read out or shown, apart from the templates.
import json
import ./coast
import ./drill { Drill, Script }
import ./samples

// `hidden` characters may stand anywhere beside a visible one, and `inner` ones only between
// others.
type Kind = visible | hidden | inner | refused

table Piece         | text: Str   | code: Str | kind: Kind {
  digit             | "9"         | "U+0039"  | :visible
  hebrew            | "ח"         | "U+05D7"  | :visible
  wave              | "🌊"        | "U+1F30A" | :visible
  space             | " "         | "U+0020"  | :inner
  no_break_space    | "\u{a0}"    | "U+00A0"  | :inner
  ideographic_space | "\u{3000}"  | "U+3000"  | :inner
  zero_width_space  | "\u{200b}"  | "U+200B"  | :inner
  non_joiner        | "\u{200c}"  | "U+200C"  | :hidden
  word_joiner       | "\u{2060}"  | "U+2060"  | :hidden
  soft_hyphen       | "\u{ad}"    | "U+00AD"  | :hidden
  emoji_selector    | "\u{fe0f}"  | "U+FE0F"  | :hidden
  byte_order_mark   | "\u{feff}"  | "U+FEFF"  | :hidden
  hangul_filler     | "\u{3164}"  | "U+3164"  | :hidden
  braille_blank     | "\u{2800}"  | "U+2800"  | :hidden
  annotation_anchor | "\u{fff9}"  | "U+FFF9"  | :hidden
  tag               | "\u{e0041}" | "U+E0041" | :hidden
  right_to_left     | "\u{200f}"  | "U+200F"  | :refused
  override          | "\u{202e}"  | "U+202E"  | :refused
  new_line          | "\n"        | "U+000A"  | :refused
}

type Pieces = List<Piece> where 1 <= it.size <= 4

// The pieces that are a reason to refuse the text.
fn culprits(pieces: [Piece]) -> List<Piece> {
  if not pieces.any(piece => piece.kind is :visible) { return copy pieces }
  pieces.filter(piece => piece.kind is :refused)
    + [pieces[0], pieces[pieces.size - 1]].filter(piece => piece.kind is :inner)
}

// Each text inside `node` that isn't a template, after its path.
fn texts_in(node: json.Node, path: Str) -> List<(Text, Text)> {
  if node.as_text() is some(text) {
    return if text.has('{') { [] } else { [(path, text)] }
  }

  var found = List<(Text, Text)>()
  if node.json().starts_with("[") {
    for index, item in node.items() { found.extend(texts_in(item, "{path}[{index}]")) }
  } else if node.json().starts_with("\{") {
    for json.Member { name, value } in node.entries() {
      if name != "name_list" {
        found.extend(texts_in(value, "{path}.{name}".trim_prefix(".")))
      }
    }
  }

  found
}

fn sample_json() -> Text {
  report = samples.report(0, "tsunami", "Portsea", "3", "a caller")
  samples.json_of(coast.with_scales([report, samples.report(0, "shaking", "Hilltop", none)]))
}

// The message that the script is refused with, which begins with the field.
fn refusal(script_json: Str) -> Text? {
  script = json.decode<Script>(script_json) catch e { return e.public_message() }
  _ = Drill(script) catch error.Error(e) { return e.public_message() }
  none
}

test "any title, name, figure or source is refused just if a character spoils it, with that one's code" (
  pieces: Pieces,
) {
  var good = sample_json(), seen = Set<Text>()
  pasted = json.quote(pieces.map(piece => piece.text).join(""))

  // A text is changed wherever it's used, so it's refused at the first of those fields.
  for (path, text) in texts_in(json.parse(good).root(), "") {
    if not seen.add(text) { continue }
    message = refusal(good.replace(json.quote(text), pasted))
    expect (message is none) == culprits(pieces).is_empty()
    if message is some(words) {
      expect words.starts_with("{path}: ")
      expect culprits(pieces).any(piece => words.contains(piece.code))
    }
  }
}

test "a report's own topic, place and figure are refused with the code too" {
  (name, text) = each(("topic", "tsunami"), ("place", "Portsea"), ("value", "3"))
  wrong = sample_json().replace("\"{name}\":\"{text}\"", "\"{name}\":\"{text}\u{200b}\"")
  expect refusal(wrong) is some(words)
    and words.starts_with("reports[0].{name}: ")
    and words.contains("U+200B")
}

test "a character that can't be seen is named even if it's also one too many" {
  longest = "x".repeat(80)
  expect refusal(sample_json().replace("Cases", longest)) is none
  expect refusal(sample_json().replace("Cases", longest + "\u{200f}"))?.contains("U+200F") == true
  expect refusal(sample_json().replace("Cases", each("", longest + "x")))
    == "title: must be one line of 1 to 80 characters"
}
