// What's true of the stored data as a whole. A new server starts out valid, and `State.rules` has
// every route prove that it keeps it so. Nothing tests these as the server runs.
part of state

pub spec fn State.is_valid(self) -> Bool { @has_valid_plans() and @published.is_valid() }

pub proof fn new_state_is_valid() { claim State {}.is_valid() }

// A plan lists drafts that exist, once each, and no other plan lists them.
spec fn State.has_valid_plans(self) -> Bool {
  every name: Text {
    if @plans.row(name) is some(plan) {
      every at, id in plan.notes {
        @drafts.row(id) is not none
          and not plan.notes[..at].has(id)
          and every other: Text { other == name or not @is_planned_for(other, id) }
      }
    }
  }
}

pub spec fn State.is_planned_for(self, version: Text, id: Text) -> Bool {
  @plans.row(version) is some(plan) and plan.notes.has(id)
}
