// A title, a name, a figure or a source, as the trainer writes it.
//
// Its text is private, so the code that makes a drill has to get it from `checked`. If that code
// found another way, `Drill.new`'s claim that its text is fit for air couldn't be proved.
//
// It has no `where`, since that one's message couldn't say which character is wrong. A Drill holds
// plain text, so that one which was saved under looser rules still opens.
import error
import unicode
import ./input { invalid }
import ./spec/wording { is_fit_for_air }

const zero_width_space: Char = '\u{200b}'

const hex_digits: List<Literal> = [
  "0", "1", "2", "3", "4", "5", "6", "7", "8", "9", "A", "B", "C", "D", "E", "F",
]

pub type Phrase { text: Text }

pub fn Phrase.new(take text: Text) -> Phrase { Phrase { text } }

// In JSON it's a string. These two are only for reading and writing that.
pub Phrase is StandIn {
  fn stand_in(self) -> Text { @text }
  fn from_stand_in(take value: Text) -> Phrase? { Phrase(value) }
}

// Claims may see the text without a check.
pub spec fn Phrase.as_written(self) -> Text { @text }

// Returns its text, or fails with a 400 about `field` if that would be nonsense on air.
pub fn Phrase.checked(self, field: Str) -> Text {
  claim if succeeds { result == @as_written() and is_fit_for_air(result) }

  chars = @text.char_list()
  if chars.first_where(char => char.is_unsafe_to_print()) is some(char) {
    fail invalid(field, "can't have the character {code_of(char)}")
  }

  if (chars.first(), chars.last()) is (some(first), some(last)) {
    if is_padding(first) {
      fail invalid(field, "can't begin with the space {code_of(first)}")
    }

    if is_padding(last) {
      fail invalid(field, "can't end with the space {code_of(last)}")
    }

    if chars.all(char => is_invisible(char)) {
      fail invalid(field, "has only invisible characters, such as {code_of(first)}")
    }
  }

  if not 1 <= chars.size <= 80 {
    fail invalid(field, "must be one line of 1 to 80 characters")
  }

  @text
}

fn is_padding(char: Char) -> Bool { char.is_space() or char == zero_width_space }

// Unicode's list leaves out the blank Braille pattern and the marks around an annotation.
fn is_invisible(char: Char) -> Bool {
  char.is_space()
    or unicode.is_default_ignorable(char)
    or char is '\u{2800}' | '\u{fff9}'..='\u{fffb}'
}

// As in U+200F. It's built from literals, since an error's message can't hold other text.
fn code_of(char: Char) -> error.Sentence {
  var code: error.Sentence = "U+"
  for digit in Int(char).hex(4).bytes {
    code = "{code}{hex_digits[digit.to_digit(16) else panic("it's a hex digit")]}"
  }

  code
}
