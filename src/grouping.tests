import ./drill { Script }
import ./name_list { NameList }
import ./samples
import ./standing { Heard, Known }

const fresh = Standing { known: Known { figure: 5 } }
const told = Standing { known: Known { figure: 5 }, heard: Heard { figure: 5 } }
const misled = Standing { known: Known { figure: 5 }, heard: Heard { figure: 4 } }
const stronger = Standing { known: Known { figure: 6 } }
const quiet = Standing {}

// `areas` are Port, Bay and Cape on the coast, and then Hill and Vale in the uplands.
fn names(statement: Statement, areas: [Standing]) -> List<Text> {
  drill = samples.drill()
  var wanted = List<Size>()
  for area, standing in areas {
    if standing.statement() == statement { wanted.push(area) }
  }

  name_areas(drill, areas, statement, none, wanted).map(place => drill.places.all[place].name)
}

test "the widest region that the statement is true of is named" {
  expect names(:news(5), [fresh, fresh, fresh, fresh, fresh]) == ["the province"]
  expect names(:news(5), [fresh, fresh, fresh, fresh, stronger]) == ["the coast", "Hill"]
}

test "one area with another figure, no report or a correction owed keeps its region out" {
  odd_one = each(stronger, quiet, misled)
  expect names(:news(5), [fresh, odd_one, fresh, quiet, quiet]) == ["Port", "Cape"]
}

test "a region may include areas that have the news already, if that saves a name" {
  expect names(:news(5), [fresh, fresh, told, told, told]) == ["the coast"]
  expect names(:news(5), [fresh, told, told, told, told]) == ["Port"]
}

test "a correction names a region only if all of it heard the wrong figure" {
  other = each(fresh, told, Standing { known: Known { figure: 5 }, heard: Heard { figure: 3 } })
  expect names(:correction(4, 5), [misled, misled, other, misled, misled])
    == ["Port", "Bay", "the uplands"]
}

test "a full sentence has the areas that were wanted first, in the trainer's order" {
  drill = Drill(Script { ..samples.script(), name_list: NameList { max_names: 2 } })
  named = name_areas(drill, [fresh, quiet, fresh, fresh, quiet], :news(5), none, [3, 2, 0])
  expect named.map(place => drill.places.all[place].name) == ["Cape", "Hill"]
}
