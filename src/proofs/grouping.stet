// Why a sentence whose areas may all share it keeps the steady ones from those that have changed.
part of grouping

proof fn sharing_shields(
  drill: Drill,
  lines: [Line],
  areas: [Standing],
  sentence: Sentence,
  now: Duration,
) {
  require shows(areas, drill, lines, sentence.topic, now)
  require may_all_share(drill.places, sentence.places, areas)
  claim shields_steady_areas(drill, lines, sentence, now)
}
