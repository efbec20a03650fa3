// The stored data, and the rules that every change to it has to pass.
import server/private_rows { Private }
import server/saved_state { Tx }
import server/store
import ./drill { Drill }

const max_drills = 100

// `script_json` is what the trainer sent, so that they can fetch it to make a variation.
pub data SavedDrill { drill: Drill, script_json: Text }

pub type State {
  pub drills: store.Table<(Text, Text), Private<SavedDrill>> = store.Table(),  // by trainer and id
}

pub State is store.Tables

pub const database = saved_state.Database<State>.new()

// Deletes what a removed member made as a trainer. The library calls it as that member.
pub fn State.remove_member(edit self, edit tx: Tx, _member_id: Str) {
  State { drills: _ } = self  // A new table won't compile until it's listed here.
  _ = @drills.remove_range(:under(tx.user_id))
}

pub State is saved_state.Stored {
  keeps_members = true

  fn rules(before: State, after: State, edit tx: Tx) {
    State { drills } = after  // A new table won't compile until it's listed here.

    own_drills = drills.all_changes(before.drills, ((trainer, _), was, now) => {
      trainer == tx.user_id and (now is none or (was is none and now?.owner == trainer))
    })

    tx.guard_rule("only its trainer adds or removes a drill, and nobody edits one", own_drills)

    tx.guard_rule(
      "a trainer's drills are within the quota",
      drills.count_under(tx.user_id) <= max_drills,
      message: "You have too many drills. Delete one first.",
    )
  }
}
