// The hierarchy of places. A place with others inside it is a region, and one without is an area.
//
// Areas are numbered in the order that the trainer listed them, so each place covers one unbroken
// run of numbers.
part proofs/places

import json { Json }
import unicode
import server/store
import ./input { invalid }
import ./phrase { Phrase }
import ./spec/meaning { is_inside }
import ./spec/nesting {
  all_areas, all_places, are_distinct, areas_under, is_map_of, places_under, stand_for, stands_for,
}
import ./spec/wording { has_fit_names }

const max_places = 2_000
const max_levels = 20

// A place as the trainer writes it.
pub data NewPlace is Json { name: Phrase, places: List<NewPlace> = [] }

// It covers the areas from `first_area` up to, but not including, `end_area`.
pub data Place { name: Text, first_area: Size, end_area: Size }

pub type Places {
  pub readonly all: List<Place> = [],  // Each region comes after the places inside it.
  pub readonly area_names: List<Text> = [],
}

pub Places is store.Row

pub fn Places.new(roots: [NewPlace]) -> Places {
  claim if succeeds { is_map_of(result, roots) and has_fit_names(result) }

  if roots.is_empty() { fail invalid("places", "can't be empty") }
  var places = Places {}, names = Set<Text>()
  places.add(roots, "places", 1, edit names)
  places
}

fn Places.add(edit self, new_places: [NewPlace], path: Str, level: Int, edit names: Set<Text>) {
  claim if succeeds { has_added(old self, self, new_places) }
  claim if succeeds { has_taken_names(old self, self, old names, names) }
  claim if succeeds and has_fit_names(old self) { has_fit_names(self) }

  for index, place in new_places {
    // The places before `index` have been added, each under a name that was free.
    invariant has_added(old self, self, new_places[..index])
    invariant has_taken_names(old self, self, old names, names)

    spec (before, names_before) = (self, names)

    name = place.name.checked("{path}[{index}].name")

    // Listeners couldn't tell two places with one name apart.
    if not names.add(unicode.name_key(name)) {
      fail invalid("{path}[{index}].name", "is already the name of another place")
    }

    if names.size > max_places {
      fail invalid("places", "can have at most {max_places} in all")
    }

    if level > max_levels {
      fail invalid("places", "can have at most {max_levels} levels")
    }

    first_area = @area_names.size
    if place.places.is_empty() { @area_names.push(name) }
    spec (entered, names_entered) = (self, names)
    @add(place.places, "{path}[{index}].places", level + 1, edit names)
    spec filled = self
    @all.push(Place { name, first_area, end_area: @area_names.size })
    proof adds_one(before, entered, filled, self, place)
  }
}

pub fn Places.area_count(self) -> Size { @area_names.size }

// The run of areas that two places, given as indexes into `all`, have in common. It may be empty.
pub fn Places.overlap(self, one: Size, other: Size) -> (Size, Size) {
  claim result.0 <= result.1
  claim every area: Int {
    (result.0 <= area < result.1) == (is_inside(self, one, area) and is_inside(self, other, area))
  }

  (a, b) = (@all[one], @all[other])
  first = max(a.first_area, b.first_area)
  (first, max(first, min(a.end_area, b.end_area)))
}

// The area's own index in `all`, which comes before that of any region around it.
pub fn Places.of_area(self, area: Size) -> Size {
  claim every other: Int { is_inside(self, result, other) == (other == area) }

  @all.find_where(place => place.first_area == area and place.end_area == area + 1)
    else panic("every area is a place")
}

// Whether the area is the place, or lies inside it. `place` is an index into `all`.
pub fn Places.covers(self, place: Int, area: Int) -> Bool {
  @all.get(place) is some(found) and found.first_area <= area < found.end_area
}
