// How a sentence lists several places. The trainer may change it, as for another language.
import json { Json }

type NameCount = Int where 1 <= it <= 20

type Separator = Text
  where it.char_count() <= 20 and not it.chars.any(char => char.is_unsafe_to_print()),
    "must be one line of at most 20 characters"

pub data NameList is Json {
  max_names: NameCount = 4,
  separator: Separator = ", ",
  last_separator: Separator = " and ",
}

pub fn NameList.join(self, names: [Text]) -> Text {
  var text = ""
  for index, name in names {
    if index > 0 {
      text.add(if index == names.size - 1 { @last_separator } else { @separator })
    }

    text.add(name)
  }

  text
}

expect NameList {}.join(["A"]) == "A" and NameList {}.join(["A", "B"]) == "A and B"
expect NameList {}.join(["A", "B", "C", "D"]) == "A, B, C and D"
expect NameList { separator: "、", last_separator: "と" }.join(["A", "B", "C"]) == "A、BとC"
