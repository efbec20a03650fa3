// What a scale means, defined for claims. None of this runs.
import ./drill { Drill, Figure }

// The figure's position on the topic's scale, counting from 1 for the mildest. Having no figure is
// below all of those, and on a topic with no scale nothing is above anything else.
pub spec fn level_of(drill: Drill, topic: Int, figure: Figure?) -> Int {
  claim result >= 0 and if figure is none { result == 0 }

  scale = drill.topics.get(topic)?.scale else return 0
  given = figure else return 0
  words = drill.figures.get(given) else return 0
  (scale.figures.find(words) else -1) + 1
}
