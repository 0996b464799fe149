// What's true of the stored data as a whole. A new server starts out valid, and `State.rules` has
// every route prove that it keeps it so. Nothing tests these as the server runs.
part of state

pub spec fn State.is_valid(self) -> Bool {
  @has_valid_notes() and @has_no_circle() and @has_valid_plans() and @published.is_valid()
}

pub proof fn new_state_is_valid() { claim State {}.is_valid() }

// An id is a draft's or a published note's, and never both. Each note's effect is what its mark
// says, given the note that it's of as that is now.
pub spec fn State.has_valid_notes(self) -> Bool {
  every id: Text {
    (@drafts.row(id) is none or @published.notes.row(id) is none)
      and if @note_row(id) is some(note) { @follows_mark(id, note) }
  }
}

// This doesn't call `effect_of`, or a mistake there would change the rule along with the code.
spec fn State.follows_mark(self, id: Text, note: Note) -> Bool {
  of = note.mark.of else return note.effect.change == id and note.effect.adds
  original = @note_row(of) else return false
  note.effect.change == original.effect.change
    and (note.effect.adds == original.effect.adds) == (note.mark.kind is :backport)
}

// Following a note's marks always ends at a new change.
pub spec fn State.has_no_circle(self) -> Bool {
  every id: Text {
    @note_row(id) is none or any hops: Hops { @first_note(id, hops.count) is not none }
  }
}

// How many marks are followed. `any hops: Int` would cover only 64 bits, so a proof that adds one
// more hop would have to rule out overflow. An Int inside a `spec data` has no limit.
pub spec data Hops { count: Int }

// The new change that's reached by following at most this many marks from a note.
pub spec fn State.first_note(self, id: Text, hops: Int) -> Text? {
  decreases hops

  note = @note_row(id) else return none
  of = note.mark.of else return id
  if hops > 0 { @first_note(of, hops - 1) } else { none }
}

// The draft or the published note that has this id.
pub spec fn State.note_row(self, id: Text) -> Note? {
  @drafts.row(id) else @published.notes.row(id)
}

// A plan lists drafts that exist, once each, and no other plan lists them.
spec fn State.has_valid_plans(self) -> Bool {
  every name: Text {
    if @plans.row(name) is some(plan) {
      every at, id in plan.notes {
        @drafts.row(id) is not none
          and not plan.notes[..at].has(id)
          and every other: Text { other == name or not @is_planned_for(other, id) }
      }
    }
  }
}

pub spec fn State.is_planned_for(self, version: Text, id: Text) -> Bool {
  @plans.row(version) is some(plan) and plan.notes.has(id)
}

// ## Lemmas

// Whether each note is of one that was there before the change, and still has the same mark.
spec fn keeps_originals(before: State, after: State) -> Bool {
  every id: Text {
    if after.note_row(id)?.mark.of is some(of) {
      before.note_row(of) is some(was) and after.note_row(of)?.mark == was.mark
    }
  }
}

proof fn makes_no_circle(before: State, after: State) {
  claim if before.has_no_circle() and keeps_originals(before, after) { after.has_no_circle() }

  if before.has_no_circle() and keeps_originals(before, after) {
    prove every id: Text {
      every hops: Hops {
        if after.note_row(id)?.mark.of is some(of)
            and before.first_note(of, hops.count) is not none {
          any more: Hops { after.first_note(id, more.count) is not none }
        }
      }
    } by {
      ends_at_first_note(before, after, id, hops.count)
    }
  }
}

proof fn ends_at_first_note(before: State, after: State, id: Text, hops: Int) {
  require keeps_originals(before, after)
  claim if after.note_row(id)?.mark.of is some(of) and before.first_note(of, hops) is not none {
    after.first_note(id, Hops { count: max(hops, 0) + 1 }.count) is not none
  }

  decreases max(hops, 0)

  if hops > 0 and after.note_row(id)?.mark.of is some(of) {
    ends_at_first_note(before, after, of, hops - 1)
  }
}

// Validity doesn't depend on published notes' words, or on the record of corrections.
pub proof fn words_keep_it_valid(before: State, after: State) {
  require identical(after.drafts, before.drafts), identical(after.plans, before.plans)
  require identical(after.published.releases, before.published.releases)
  require every id: Text {
    after.published.notes.row(id)?.mark == before.published.notes.row(id)?.mark
      and after.published.notes.row(id)?.effect == before.published.notes.row(id)?.effect
  }

  claim if before.is_valid() { after.is_valid() }

  if before.is_valid() { makes_no_circle(before, after) }
}

proof fn plans_list_only_drafts(state: State) {
  claim if state.has_valid_plans() {
    every id: Text {
      state.drafts.row(id) is not none or state.plans.count_by(it => it.note, id) == 0
    }
  }
}

// The index finds only ids that some note is of, so `keeps_originals` covers them.
proof fn keeps_what_is_referred_to(before: State, after: State) {
  claim if after.has_valid_notes() and keeps_originals(before, after) {
    every id: Text {
      if after.is_referred_to(id) {
        before.note_row(id) is some(was) and after.note_row(id)?.mark == was.mark
      }
    }
  }
}
