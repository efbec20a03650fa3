// An approved sentence, with slots such as {places} for the parts that vary.
import unicode
import server/store
import ./input { invalid }

pub type TemplateText = Text
  where it.char_count() <= 400 and is_readable(it), "must be one line of 1 to 400 characters"

// Whether the text can be shown on one line of a prompter.
fn is_readable(text: Str) -> Bool {
  not unicode.trim(text).is_empty() and not text.chars.any(char => char.is_unsafe_to_print())
}

// `value` is the figure that's known now, and `previous` is the one that listeners heard.
pub type Slot = places | value | previous | source

type Piece = words(Text) | slot(Slot)

pub type Template { pieces: List<Piece> }
pub Template is store.Row

// The text has to have each of `slots` once. It may have {source} once too, and no other. `field`
// is its name in an error.
pub fn Template.new(text: Str, slots: [Slot], field: Str) -> Template {
  var pieces = List<Piece>(), rest = text
  loop {
    (words, after_brace) = rest.cut('{')
    if words.has('}') { fail invalid(field, "has a brace that was never opened") }
    pieces.push(:words(words))

    (name, after_slot) = (after_brace else break).cut('}')
    rest = after_slot else fail invalid(field, "has a brace that's never closed")
    slot = Slot.all.first_where(slot => slot.name == name and (slots.has(slot) or slot is :source))
      else fail invalid(field, "has a slot that this kind of sentence can't fill")

    pieces.push(:slot(slot))
  }

  for slot in slots {
    if pieces.count(piece => piece == :slot(slot)) != 1 {
      fail invalid(field, "must have the slot \{{slot}} exactly once")
    }
  }

  if pieces.count(piece => piece == :slot(:source)) > 1 {
    fail invalid(field, "can have the slot \{source} at most once")
  }

  Template { pieces }
}

pub fn Template.names_source(self) -> Bool { @pieces.has(:slot(:source)) }

// The words that go in a slot are never searched for slots themselves.
pub fn Template.fill(self, words_by_slot: [(Slot, Str)]) -> Text {
  var text = ""
  for piece in @pieces {
    match piece {
      :words(words) => text.add(words)
      :slot(slot) => {
        given = words_by_slot.first_where(pair => pair.0 == slot) else panic("a slot wasn't given")
        text.add(given.1)
      }
    }
  }

  text
}

expect is_readable("震度6強") and not is_readable("") and not is_readable("\u{3000}")
expect not is_readable("two\nlines")
