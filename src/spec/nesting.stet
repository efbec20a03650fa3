// What the trainer's nested places mean, defined for claims. None of this runs.
import ../places { NewPlace, Place, Places }
import ./meaning { is_inside }

// The names of the areas that make up a place, at any depth. An area makes up itself.
pub spec fn areas_under(place: NewPlace) -> [Text] {
  if place.places.is_empty() { return [place.name.as_written()] }
  place.places.flat_map(inner => areas_under(inner))
}

pub spec fn all_areas(places: [NewPlace]) -> [Text] { places.flat_map(place => areas_under(place)) }

// The places inside this one, at any depth, and then this one.
pub spec fn places_under(place: NewPlace) -> [NewPlace] {
  place.places.flat_map(inner => places_under(inner)) + [place]
}

pub spec fn all_places(places: [NewPlace]) -> [NewPlace] {
  places.flat_map(place => places_under(place))
}

// Whether the place has the name that was written, and its run is the areas written inside it.
pub spec fn stands_for(place: Place, written: NewPlace, area_names: [Text]) -> Bool {
  place.name == written.name.as_written()
    and place.first_area <= place.end_area <= area_names.size
    and area_names[place.first_area..place.end_area] == areas_under(written)
}

pub spec fn stand_for(places: [Place], written: [NewPlace], area_names: [Text]) -> Bool {
  places.size == written.size
    and every index, place in places { stands_for(place, written[index], area_names) }
}

pub spec fn are_distinct(names: [Text]) -> Bool {
  every later in 0..names.size {
    every earlier in 0..later { names[earlier] != names[later] }
  }
}

// Whether `places` has all that the trainer wrote and nothing else, with no name used twice.
pub spec fn is_map_of(places: Places, roots: [NewPlace]) -> Bool {
  places.area_names == all_areas(roots)
    and stand_for(places.all, all_places(roots), places.area_names)
    and are_distinct(places.area_names)
    and are_distinct(places.all.map(place => place.name))
}

// An area's number is in a place's run just if the trainer wrote it inside the place of that name.
pub proof fn inside_is_nested(places: Places, roots: [NewPlace], place: Int, area: Int) {
  require is_map_of(places, roots)
  require 0 <= place < places.all.size and 0 <= area < places.area_names.size
  claim is_inside(places, place, area) == any written in all_places(roots) {
    written.name.as_written() == places.all[place].name
      and areas_under(written).has(places.area_names[area])
  }
}
