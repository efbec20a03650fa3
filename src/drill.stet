// A drill is one imagined earthquake. The trainer sends it as a Script, and it never changes after
// that, so rehearsals can refer to its parts by their positions.
import json { Json }
import server/store
import ./input { Phrase, invalid }
import ./places { NewPlace, Places }
import ./topic { NewTopic, Topic }

const max_topics = 20

pub data Script is Json { title: Phrase, places: List<NewPlace>, topics: List<NewTopic> }

pub type Drill {
  pub readonly title: Text,
  pub readonly places: Places,
  pub readonly topics: List<Topic>,
}

pub Drill is store.Row

// Fails with a 400 that names the first mistake in the script.
pub fn Drill.new(script: Script) -> Drill {
  Drill { title: script.title, places: Places(script.places), topics: read_topics(script.topics) }
}

fn read_topics(new_topics: [NewTopic]) -> List<Topic> {
  if not 1 <= new_topics.size <= max_topics {
    fail invalid("topics", "must have 1 to {max_topics}")
  }

  var topics = List<Topic>()
  for index, new in new_topics {
    if topics.any(topic => topic.name == new.name) {
      fail invalid("topics[{index}].name", "is already the name of another topic")
    }

    topics.push(Topic(new, "topics[{index}]"))
  }

  topics
}
