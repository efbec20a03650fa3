// What the parts of a trainer's script have in common.
import error
import unicode

const zero_width_space: Char = '\u{200b}'

const hex_digits: List<Literal> = [
  "0", "1", "2", "3", "4", "5", "6", "7", "8", "9", "A", "B", "C", "D", "E", "F",
]

// A title, a name, a figure or a source, as the trainer writes it. Each has to go through
// `check_phrase`, since the message of a `where` couldn't say which character is wrong.
pub type Phrase = Text

// Fails with a 400 about `field` if the text would be nonsense on air. Only new drills are checked.
pub fn check_phrase(text: Str, field: Str) {
  chars = text.char_list()
  if chars.first_where(char => char.is_unsafe_to_print()) is some(char) {
    fail invalid(field, "can't have the character {code_of(char)}")
  }

  if (chars.first(), chars.last()) is (some(first), some(last)) {
    if is_padding(first) {
      fail invalid(field, "can't begin with the space {code_of(first)}")
    }

    if is_padding(last) {
      fail invalid(field, "can't end with the space {code_of(last)}")
    }

    if chars.all(char => is_invisible(char)) {
      fail invalid(field, "has only invisible characters, such as {code_of(first)}")
    }
  }

  if not 1 <= chars.size <= 80 {
    fail invalid(field, "must be one line of 1 to 80 characters")
  }
}

fn is_padding(char: Char) -> Bool { char.is_space() or char == zero_width_space }

// Unicode's list leaves out the blank Braille pattern and the marks around an annotation.
fn is_invisible(char: Char) -> Bool {
  char.is_space()
    or unicode.is_default_ignorable(char)
    or char is '\u{2800}' | '\u{fff9}'..='\u{fffb}'
}

// As in U+200F. It's built from literals, since an error's message can't hold other text.
fn code_of(char: Char) -> error.Sentence {
  var code: error.Sentence = "U+"
  for digit in Int(char).hex(4).bytes {
    code = "{code}{hex_digits[digit.to_digit(16) else panic("it's a hex digit")]}"
  }

  code
}

// Whether the text can be shown on one line of a prompter.
pub fn is_readable(text: Str) -> Bool {
  not unicode.trim(text).is_empty() and not text.chars.any(char => char.is_unsafe_to_print())
}

// A 400 that says which field of the request is wrong.
pub fn invalid(field: Str, take reason: error.Sentence) -> error.Error {
  error.with_field(error.bad_request(reason), field)
}

expect is_readable("震度6強") and not is_readable("") and not is_readable("\u{3000}")
expect not is_readable("two\nlines")
