import error

fn parse(text: Str) -> Places { Places(json.decode<List<NewPlace>>(text)) }

fn areas_in(places: Places, name: Str) -> List<Text> {
  place = places.all.find_where(place => place.name == name) else panic("no such place")
  var found = List<Text>()
  for area, area_name in places.area_names {
    if places.covers(place, area) { found.push(area_name) }
  }

  found
}

test "a place covers the areas inside it, at any depth, and no others" {
  places = parse(
    `[{"name":"Isle"},{"name":"North","places":[{"name":"Coast","places":[{"name":"Port"},{"name":"Bay"}]},{"name":"Hill"}]},{"name":"Vale"}]`
  )

  expect places.area_names == ["Isle", "Port", "Bay", "Hill", "Vale"]
  expect areas_in(places, "North") == ["Port", "Bay", "Hill"]
  expect areas_in(places, "Coast") == ["Port", "Bay"]
  for name in places.area_names { expect areas_in(places, name) == [name] }
}

test "two places can't share a name, even in another case" {
  _ = parse(`[{"name":"Port","places":[{"name":"Bay"},{"name":"port"}]}]`) catch error.Error(e) {
    expect error.field_of(e) == "places[0].places[1].name"
    return
  }

  expect false
}

test "a drill has 1 to 2,000 places" {
  towns = List.filled_by(2_001, i => NewPlace { name: Phrase("Town {i}") })
  expect Places(towns[..2_000]).area_count() == 2_000
  expect Places(towns) fails error.Error { status: 400, .. }
  expect Places([]) fails error.Error { status: 400, .. }
}
