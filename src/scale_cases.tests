// The owner's own rehearsals with scales, on the same coast and Hilltop.
import ./cases
import ./drill { NewReport, Script }
import ./template { TemplateText }

pub fn script(reports: [NewReport], repeat_seconds: u8 = 60) -> Script {
  var written = cases.script(reports, repeat_seconds)
  for edit topic in written.topics {
    topic.withdrawal = TemplateText("{topic.name} no \{previous} in \{places}.")
  }

  written.topics[0].scale = ["1", "3", "6", "10"]
  written.topics[0].raised = `tsunami up to {value} from {previous} in {places}.`
  written.topics[0].lowered = `tsunami down to {value} from {previous} in {places}.`
  written.topics[1].scale = ["1", "2", "3", "4", "5", "6", "7"]
  written
}
