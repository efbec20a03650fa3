// Why the runs of area numbers match the nested places that they were made from.
part of places

// Whether `after` is `before` with these places added.
spec fn has_added(before: Places, after: Places, added: [NewPlace]) -> Bool {
  after.area_names == before.area_names + all_areas(added)
    and before.all.is_prefix_of(after.all)
    and stand_for(after.all[before.all.size..], all_places(added), after.area_names)
}

proof fn adds_one(before: Places, entered: Places, filled: Places, after: Places, place: NewPlace) {
  require entered.all == before.all
  require entered.area_names
    == before.area_names + if place.places.is_empty() { [place.name.as_written()] } else { [] }
  require has_added(entered, filled, place.places)
  require after.area_names == filled.area_names
  require after.all
    == filled.all + [
      Place {
        name: place.name.as_written(),
        first_area: before.area_names.size,
        end_area: filled.area_names.size,
      },
    ]
  claim has_added(before, after, [place])
}

// Whether the names that were added differ from each other, and were all free before.
spec fn has_taken_names(
  before: Places,
  after: Places,
  was_taken: Set<Text>,
  taken: Set<Text>,
) -> Bool {
  (every key in was_taken { taken.has(key) })
    and before.area_names.size <= after.area_names.size
    and before.all.size <= after.all.size
    and are_new(after.area_names[before.area_names.size..], was_taken, taken)
    and are_new(after.all[before.all.size..].map(place => place.name), was_taken, taken)
}

spec fn are_new(names: [Text], was_taken: Set<Text>, taken: Set<Text>) -> Bool {
  are_distinct(names) and every name in names {
    key_of(name) is some(key) and taken.has(key) and not was_taken.has(key)
  }
}

// A proof takes this to be none if the call doesn't return.
fn key_of(name: Str) -> Text? { unicode.name_key(name) }
