// The hierarchy of places. A place with others inside it is a region, and one without is an area.
//
// Areas are numbered in the order that the trainer listed them, so each place covers one unbroken
// run of numbers.
import json { Json }
import unicode
import server/store
import ./input { Phrase, invalid }

const max_places = 2_000
const max_levels = 20

// A place as the trainer writes it.
pub data NewPlace is Json { name: Phrase, places: List<NewPlace> = [] }

// It covers the areas from `first_area` up to, but not including, `end_area`.
pub data Place { name: Text, first_area: Size, end_area: Size }

pub type Places {
  pub readonly all: List<Place> = [],  // Each region comes after the places inside it.
  pub readonly area_names: List<Text> = [],
}

pub Places is store.Row

pub fn Places.new(roots: [NewPlace]) -> Places {
  if roots.is_empty() { fail invalid("places", "can't be empty") }
  var places = Places {}, names = Set<Text>()
  places.add(roots, "places", 1, edit names)
  places
}

fn Places.add(edit self, new_places: [NewPlace], path: Str, level: Int, edit names: Set<Text>) {
  for index, place in new_places {
    // Listeners couldn't tell two places with one name apart.
    if not names.add(unicode.name_key(place.name)) {
      fail invalid("{path}[{index}].name", "is already the name of another place")
    }

    if names.size > max_places {
      fail invalid("places", "can have at most {max_places} in all")
    }

    if level > max_levels {
      fail invalid("places", "can have at most {max_levels} levels")
    }

    first_area = @area_names.size
    if place.places.is_empty() { @area_names.push(place.name) }
    @add(place.places, "{path}[{index}].places", level + 1, edit names)
    @all.push(Place { name: place.name, first_area, end_area: @area_names.size })
  }
}

pub fn Places.area_count(self) -> Size { @area_names.size }

// Whether the area is the place, or lies inside it. `place` is an index into `all`.
pub fn Places.covers(self, place: Int, area: Int) -> Bool {
  @all.get(place) is some(found) and found.first_area <= area < found.end_area
}
