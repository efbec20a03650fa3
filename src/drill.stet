// A drill is one imagined earthquake. The trainer sends it as a Script, and it never changes after
// that, so rehearsals can refer to its parts by their positions.
import json { Json }
import server/store
import ./input { Phrase }
import ./places { NewPlace, Places }

pub data Script is Json { title: Phrase, places: List<NewPlace> }

pub type Drill { pub readonly title: Text, pub readonly places: Places }
pub Drill is store.Row

// Fails with a 400 that names the first mistake in the script.
pub fn Drill.new(script: Script) -> Drill {
  Drill { title: script.title, places: Places(script.places) }
}
