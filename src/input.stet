// What the parts of a trainer's script have in common.
import error
import unicode

// A name, a figure or a source, as it's read out.
pub type Phrase = Text
  where it.char_count() <= 80 and is_readable(it), "must be one line of 1 to 80 characters"

// Whether the text can be shown on one line of a prompter.
pub fn is_readable(text: Str) -> Bool {
  not unicode.trim(text).is_empty() and not text.chars.any(char => char.is_unsafe_to_print())
}

// A 400 that says which field of the request is wrong.
pub fn invalid(field: Str, take reason: error.Sentence) -> error.Error {
  error.with_field(error.bad_request(reason), field)
}

expect is_readable("震度6強") and not is_readable("") and not is_readable("\u{3000}")
expect not is_readable("two\nlines")
