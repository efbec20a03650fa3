// Which text may be read on air, defined for claims. None of this runs.
import unicode
import ../drill { Drill }
import ../places { Places }
import ../topic { Topic }

spec fn is_blank(char: Char) -> Bool { char.is_space() or char == '\u{200b}' }

spec fn is_visible(char: Char) -> Bool {
  not char.is_space()
    and not unicode.is_default_ignorable(char)
    and char != '\u{2800}'
    and not '\u{fff9}' <= char <= '\u{fffb}'
}

// It's one line of 1 to 80 characters, with something visible, and no blank at either end.
pub spec fn is_fit_for_air(text: Str) -> Bool {
  opaque
  chars = text.char_list()
  1 <= chars.size <= 80
    and (every char in chars { not char.is_unsafe_to_print() })
    and (any char in chars { is_visible(char) })
    and not is_blank(chars[0])
    and not is_blank(chars[chars.size - 1])
}

pub spec fn has_fit_names(places: Places) -> Bool {
  (every place in places.all { is_fit_for_air(place.name) })
    and every name in places.area_names { is_fit_for_air(name) }
}

pub spec fn is_fit_topic(topic: Topic) -> Bool {
  is_fit_for_air(topic.name)
    and if topic.scale is some(scale) {
      every figure in scale.figures { is_fit_for_air(figure) }
    }
}

// Whether its title is fit for air, and so is each name, figure and source.
pub spec fn is_fit_drill(drill: Drill) -> Bool {
  is_fit_for_air(drill.title)
    and has_fit_names(drill.places)
    and (every topic in drill.topics { is_fit_topic(topic) })
    and (every figure in drill.figures { is_fit_for_air(figure) })
    and every report in drill.reports {
      if report.source is some(source) { is_fit_for_air(source) }
    }
}
