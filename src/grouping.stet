// Makes a sentence for the need that leads: who shares it, and by which names.
part proofs/grouping

import ./board { Board, is_board_of, shows }
import ./drill { Drill }
import ./line { Line, Sentence, Statement }
import ./need { Need, describes }
import ./places { Places }
import ./standing { Standing }
import ./turns
import ./spec/attribution { is_attributed }
import ./spec/fairness { is_twice_steady, reaches_only, shields_steady_areas }
import ./spec/meaning { is_inside, is_true, is_true_throughout, reaches }

// The lead's statement, for it and for the other needs that may share its line.
pub fn sentence_led_by(
  lead: Need,
  needs: [Need],
  drill: Drill,
  lines: [Line],
  board: Board,
  now: ProofOnly<Duration>,
) -> Sentence {
  proved require is_board_of(board, drill, lines, now) and describes(lead, drill, board, now)
  claim result.topic == lead.topic and result.statement == lead.statement
  claim reaches(drill, result, lead.area) and is_true_throughout(drill, lines, result, now)
  claim shields_steady_areas(drill, lines, result, now) and is_attributed(drill, result, now)
  claim if is_twice_steady(drill, lines, lead.topic, lead.area, now) {
    reaches_only(drill, result, lead.area)
  }

  names_source = lead.statement.template(drill, lead.topic).names_source()
  cited = if names_source { some(lead.report) } else { none }

  // Neighbours that haven't changed yet could go on spoiling its lines, one after another.
  if turns.is_steady_in_last_two(drill, lines, lead.topic, board[lead.topic], lead.area, now) {
    places: List<Size> = [drill.places.of_area(lead.area)]
    return Sentence { topic: lead.topic, statement: lead.statement, places, cited }
  }

  // This takes in reminders that aren't due yet, so that one instruction isn't repeated piecemeal,
  // and changes that have to wait, since they cost no line of their own.
  alike = needs.filter(need => {
    need.topic == lead.topic
      and need.statement == lead.statement
      and drill.may_cite(cited, need.report)
  })

  wanted = [lead.area] + alike.sorted_by(need => need.rank()).map(need => need.area)
  places = name_areas(drill, board[lead.topic], lead.statement, cited, wanted)
  sentence = Sentence { topic: lead.topic, statement: lead.statement, places, cited }
  proof sharing_shields(drill, lines, board[lead.topic], sentence, now)
  sentence
}

// What decides whether some areas may share a sentence: the latest change to any of their figures,
// and the earliest time since which any of them has been steady.
data Company { changed_at: Duration = 0s, steady_since: Duration = forever }

spec fn takes_in(company: Company, standing: Standing) -> Bool {
  standing.last_change().at <= company.changed_at
    and if standing.turns.steady_since is some(since) { company.steady_since <= since }
}

fn Company.joined_by(self, areas: [Standing]) -> Company {
  claim result.changed_at >= @changed_at and result.steady_since <= @steady_since
  claim every standing in areas { takes_in(result, standing) }

  var joined = self
  for standing in areas {
    joined.changed_at = max(joined.changed_at, standing.last_change().at)
    if standing.turns.steady_since is some(since) {
      joined.steady_since = min(joined.steady_since, since)
    }
  }

  joined
}

// An area whose figure has changed may change again, and cost a steady one another line.
fn Company.may_share(self) -> Bool { @changed_at <= @steady_since }

// Names as many of the `wanted` areas as may share one sentence and fit in it, from the first on.
// `areas` is where each area stands on the topic, and each wanted one has to need the statement.
// If the sentence cites a report, each has to have that report's source too.
fn name_areas(
  drill: Drill,
  areas: [Standing],
  statement: Statement,
  cited: Size?,
  wanted: [Size],
) -> List<Size> {
  claim every place in result { is_true_of(drill.places, place, areas, statement) }
  claim every place in result { has_source_throughout(drill, place, areas, cited) }
  claim if wanted.first() is some(first) {
    any place in result { is_inside(drill.places, place, first) }
  }

  claim result.size <= drill.name_list.max_names
  claim may_all_share(drill.places, result, areas)

  var named = List<Size>(), company = Company {}
  for area in wanted {
    invariant every place in named {
      every inner, standing in areas {
        if is_inside(drill.places, place, inner) { takes_in(company, standing) }
      }
    }

    if named.size == drill.name_list.max_names { break }
    if named.any(place => drill.places.covers(place, area)) { continue }

    // The first area has nobody to be kept from.
    if not named.is_empty() and not company.joined_by(areas[area..area + 1]).may_share() {
      continue
    }

    best = best_name(drill, areas, statement, cited, area, company)
    place = drill.places.all[best]
    company = company.joined_by(areas[place.first_area..place.end_area])
    named.push(best)
  }

  named.sorted()
}

// Under these names, no area is steady from before another's figure changed.
spec fn may_all_share(places: Places, named: [Size], areas: [Standing]) -> Bool {
  every area, standing in areas {
    every other, neighbour in areas {
      if standing.turns.steady_since is some(since)
          and (any place in named { is_inside(places, place, area) })
          and (any place in named { is_inside(places, place, other) }) {
        neighbour.last_change().at <= since
      }
    }
  }
}

spec fn is_true_of(places: Places, place: Int, areas: [Standing], statement: Statement) -> Bool {
  every area, standing in areas {
    if is_inside(places, place, area) {
      is_true(statement, standing.known.figure, standing.heard.figure)
    }
  }
}

spec fn has_source_throughout(drill: Drill, place: Int, areas: [Standing], cited: Size?) -> Bool {
  every area, standing in areas {
    if cited is some(position) and is_inside(drill.places, place, area) {
      drill.reports.get(position) is some(report)
        and drill.reports.get(standing.known.report) is some(latest)
        and report.source == latest.source
    }
  }
}

// Of the places around `area` that the statement and its source are true of throughout, and that
// may join the company, returns the one that reaches the most areas that need it. In a tie that's
// the smallest, so a region is only named if that saves a name.
fn best_name(
  drill: Drill,
  areas: [Standing],
  statement: Statement,
  cited: Size?,
  area: Size,
  company: Company,
) -> Size {
  spec places = drill.places
  claim is_inside(places, result, area) and is_true_of(places, result, areas, statement)
  claim has_source_throughout(drill, result, areas, cited)
  claim company.joined_by(areas[places.all[result].first_area..places.all[result].end_area])
    .may_share()

  var best: Size? = none, best_reach = 0
  for index, place in drill.places.all {
    if not drill.places.covers(index, area) { continue }
    inside = areas[place.first_area..place.end_area]
    if not inside.all(standing => standing.allows(statement)) { continue }
    if not inside.all(standing => drill.may_cite(cited, standing.known.report)) { continue }
    if not company.joined_by(inside).may_share() { continue }
    reach = inside.count(standing => standing.statement() == statement)
    if reach > best_reach {
      best = index
      best_reach = reach
    }
  }

  best else panic("an area that needs a statement can always be named by itself")
}
