// The stored data. rules.stet says how it may change, and validity.stet what's always true of it.
part rules, validity

import error
import server/http
import server/saved_state { Tx }
import server/store
import ./access
import ./note { Mark, Note, Notes, effect_of }
import ./published { Published }
import ./version { Version, VersionIndexes }

pub type State {
  pub drafts: Notes = store.Table(),
  pub plans: store.Table<Text, Version, store.InMemory, VersionIndexes> = store.Table(),  // by name
  pub published: Published = Published {},
}

pub State is store.Tables

pub const database = saved_state.Database<State>.new()

// Reads for a customer. `answer` has no way to a draft or a plan.
pub fn read_published<T: Copy + Owned>(
  request: http.Request,
  answer: pure fn(Published) -> T fails error.Error,
) -> T {
  database.read(request, state => answer(state.published))
}

pub fn State.find_note(self, id: Str) -> Note? { @drafts.get(id) else @published.notes.get(id) }

// The note that one with this mark reverses or copies.
pub fn State.original_of(self, mark: Mark) -> Note? { @find_note(try mark.of) }

pub fn State.is_referred_to(self, id: Str) -> Bool {
  @drafts.count_by(it => it.of, id) > 0 or @published.notes.count_by(it => it.of, id) > 0
}

// The name of the plan that lists this draft.
pub fn State.planned_version(self, id: Str) -> Text? { @plans.find(it => it.note, id)?.0 }

pub fn State.check_unreleased(self, version: Str) {
  if @published.releases.has(version) {
    fail error.conflict("that version has been released", code: "released")
  }
}

pub State is saved_state.Stored {
  keeps_members = true

  fn rules(before: State, after: State, edit tx: Tx) {
    // A new table won't compile until it's listed here. Give it its rules in rules.stet.
    State { drafts: _, plans: _, published } = after
    Published { releases: _, notes: _, corrections: _ } = published

    // Every route keeps the data valid. This comes first, since other rules' proofs use it.
    is_correction = adds_correction(before, after)
    proof makes_no_circle(before, after)
    proved require if starts_valid(before, tx) { is_correction or keeps_originals(before, after) }
    proved require if starts_valid(before, tx) { after.is_valid() }

    draft_rules(before, after, edit tx)
    plan_rules(before, after, edit tx)
    published_rules(before, after, edit tx)
    release_rules(before, after, edit tx)
    correction_rules(before, after, edit tx)
  }
}
