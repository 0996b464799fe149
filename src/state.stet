// The stored data, and the rules that every change to it follows.
part validity

import error
import server/http
import server/saved_state { Tx }
import server/store
import ./access
import ./note { Mark, Note, Notes, effect_of }
import ./published { Published }
import ./version { Version, VersionIndexes }

pub type State {
  pub drafts: Notes = store.Table(),
  pub plans: store.Table<Text, Version, store.InMemory, VersionIndexes> = store.Table(),  // by name
  pub published: Published = Published {},
}

pub State is store.Tables

pub const database = saved_state.Database<State>.new()

// Reads for a customer. `answer` has no way to a draft or a plan.
pub fn read_published<T: Copy + Owned>(
  request: http.Request,
  answer: pure fn(Published) -> T fails error.Error,
) -> T {
  database.read(request, state => answer(state.published))
}

pub fn State.find_note(self, id: Str) -> Note? { @drafts.get(id) else @published.notes.get(id) }

// The note that one with this mark reverses or copies.
pub fn State.original_of(self, mark: Mark) -> Note? { @find_note(try mark.of) }

pub fn State.is_referred_to(self, id: Str) -> Bool {
  @drafts.count_by(it => it.of, id) > 0 or @published.notes.count_by(it => it.of, id) > 0
}

// The name of the plan that lists this draft.
pub fn State.planned_version(self, id: Str) -> Text? { @plans.find(it => it.note, id)?.0 }

pub fn State.check_unreleased(self, version: Str) {
  if @published.releases.has(version) {
    fail error.conflict("that version has been released", code: "released")
  }
}

// The original has to be older than this change, so that a note can't be of itself. Its effect is
// read from `after`, since a correction changes a whole chain at once.
fn effect_follows_mark(before: State, after: State, id: Str, note: Note) -> Bool {
  (note.mark.of is none or before.original_of(note.mark) is not none)
    and effect_of(id, note.mark.kind, after.original_of(note.mark)) == note.effect
}

pub State is saved_state.Stored {
  keeps_members = true

  fn rules(before: State, after: State, edit tx: Tx) {
    // A new table won't compile until it's listed here.
    State { drafts, plans, published } = after
    Published { releases, notes, corrections } = published

    true_author = drafts.all_new_values(before.drafts, note => note.author, id => id == tx.user_id)
    kept_true_author = tx.keeps_rule("a note's author is whoever drafted it", true_author)
    proved require kept_true_author

    // Someone who was over it before there was a quota can still rewrite and delete.
    within_quota = drafts.all_new_values(
      before.drafts,
      note => note.author,
      author => {
        access.is_release_manager(tx)
          or drafts.count_by(it => it.author, author) <= access.draft_quota
      },
    )

    kept_within_quota = tx.keeps_rule("a developer adds no draft beyond their quota", within_quota)
    proved require kept_within_quota

    edited_by_right = drafts.all_changes(before.drafts, (id, was, _) => {
      access.may_edit(tx, was else return true, before.planned_version(id) is not none)
    })

    kept_edited_by_right =
      tx.keeps_rule("only its author or a release manager edits a draft", edited_by_right)
    proved require kept_edited_by_right

    effects_follow_marks = drafts.all_changes(
      before.drafts,
      (id, _, draft) => effect_follows_mark(before, after, id, draft else return true),
    )
      and notes.all_changes(before.published.notes, (id, was, note) => {
        was is none or effect_follows_mark(before, after, id, note else return true)
      })

    tx.guard_rule("a note's effect follows from its mark", effects_follow_marks)

    // Otherwise a fix could be drafted again under a new id, and be listed as new to those who have
    // its backport.
    originals_stay = drafts.all_changes(before.drafts, (id, was, _) => {
      not after.is_referred_to(id) or after.find_note(id)?.mark == was?.mark
    })

    tx.guard_rule("a draft that another note refers to stays, and keeps its mark", originals_stay)

    planned_by_manager = plans.all_changes(before.plans, (_, _, _) => access.is_release_manager(tx))
    kept_planned_by_manager =
      tx.keeps_rule("only a release manager plans a version", planned_by_manager)
    proved require kept_planned_by_manager

    plans_have_drafts = plans.all_changes(before.plans, (_, _, changed) => {
      plan = changed else return true
      plan.notes.all(id => drafts.has(id))
    })
      and drafts.all_changes(before.drafts, (id, _, _) => {
        drafts.has(id) or plans.count_by(it => it.note, id) == 0
      })

    tx.guard_rule("a plan lists only drafts that exist", plans_have_drafts)

    by_manager = releases.all_changes(
      before.published.releases,
      (_, _, _) => access.is_release_manager(tx),
    ) and notes.all_changes(before.published.notes, (_, _, _) => access.is_release_manager(tx))
    kept_by_manager = tx.keeps_rule("only a release manager publishes", by_manager)
    proved require kept_by_manager

    stays = releases.all_changes(before.published.releases, (_, was, release) => {
      earlier = was else return true
      release?.has_same_place(earlier) == true
    })
      and notes.all_changes(before.published.notes, (_, was, note) => {
        was is none or note?.author == was?.author
      })
      and corrections.all_old_rows(before.published.corrections, _ => false)
    kept_stays = tx.keeps_rule("what's published stays, and keeps its place", stays)
    proved require kept_stays

    next_number = before.published.corrections.size() + 1
    is_correction =
      corrections.has(next_number) and not before.published.corrections.has(next_number)
    is_recorded = notes.all_changes(before.published.notes, (id, was, note) => {
      was is none
        or note?.reading() == was?.reading()
        or (is_correction and corrections.get(next_number)?.note == id)
    })

    kept_recorded = tx.keeps_rule("a published note changes only by a correction", is_recorded)
    proved require kept_recorded

    is_true_record = corrections.all_changes(before.published.corrections, (number, _, changed) => {
      record = changed else return true
      number == next_number
        and access.is_release_manager(tx)
        and record.corrected_at == tx.now
        and before.published.notes.get(record.note)?.reading() == record.before
        and notes.get(record.note)?.reading() == record.after
    })

    kept_true_record = tx.keeps_rule(
      "a correction is a release manager's, is numbered in turn, and says what changed",
      is_true_record,
    )

    proved require kept_true_record

    parents_first = releases.all_changes(before.published.releases, (_, was, release) => {
      was is not none or before.published.releases.has(release?.parent else return true)
    })

    kept_parents_first = tx.keeps_rule("a release's parent was released before it", parents_first)
    proved require kept_parents_first

    only_first_is_root = releases.all_changes(before.published.releases, (_, was, changed) => {
      if was is not none { return true }
      release = changed else return true
      release.number == before.published.releases.size()
        and (release.parent is none) == (release.number == 0)
    })

    tx.guard_rule(
      "releases are numbered in turn, and only the first has no parent",
      only_first_is_root,
    )

    follows_plan = releases.all_changes(before.published.releases, (name, was, changed) => {
      if was is not none { return true }
      release = changed else return true
      plan = before.plans.get(name) else return false
      release.parent == plan.parent
        and release.entries.map(entry => entry.note) == plan.notes
        and release.entries.all(entry => {
          entry.version == name and notes.read(entry.note, note => note.effect) == entry.effect
        })
    })

    kept_follows_plan =
      tx.keeps_rule("a release is its plan, with its notes' effects", follows_plan)
    proved require kept_follows_plan

    keeps_effects = releases.all_changes(before.published.releases, (_, was, changed) => {
      if was is none { return true }
      release = changed else return true
      release.entries.all(entry => notes.read(entry.note, note => note.effect) == entry.effect)
    })

    tx.guard_rule("a corrected release has its notes' effects", keeps_effects)

    // So nothing reaches the customers' tables ahead of its version.
    were_drafts = notes.all_changes(before.published.notes, (id, was, note) => {
      if was is not none { return true }
      version = before.planned_version(id) else return false
      before.drafts.read(id, draft => note == draft) == true
        and not drafts.has(id)
        and releases.has(version)
        and not before.published.releases.has(version)
    })

    tx.guard_rule(
      "a note is its draft, published with the version that it's planned for",
      were_drafts,
    )

    // Only a test that breaks a rule on purpose skips the proofs. See validity.stet.
    if not tx.skips_proof {
      proved require is_correction or after.published.extends(before.published)
      proved require releases_only_current_steps(before, after)
      proof makes_no_circle(before, after)
      proved require if before.is_valid() { is_correction or keeps_originals(before, after) }
      proved require if before.is_valid() { after.is_valid() }
      proved require if before.is_valid() { effects_follow_marks }
      proof keeps_what_is_referred_to(before, after)
      proved require if before.is_valid() { originals_stay }
      proof plans_list_only_drafts(after)
      proved require if before.is_valid() { plans_have_drafts }
      proved require if before.is_valid() { only_first_is_root }
      proved require if before.is_valid() { were_drafts }
      proved require if before.is_valid() { keeps_effects }
    }
  }
}
