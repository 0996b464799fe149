// The rules that every change to the stored data follows. Each named rule is checked on every
// write, for the rows that change, and the `proved require` below it proves that no route breaks
// it. They come in three forms:
//
// - `keeps_rule` is for a rule that the routes keep whatever rows they start from.
// - `guard_rule` is for one whose proof needs facts about rows that a route doesn't read. It's
//   proved `if starts_valid`, and `keeps_rule` has no place for such a condition.
// - A `proved require` by itself is only proved, since it speaks of every row.
//
// Only the tests that break a rule on purpose set `tx.skips_proof`.
part of state

spec fn starts_valid(before: State, tx: Tx) -> Bool { not tx.skips_proof and before.is_valid() }

// ## Drafts

fn draft_rules(before: State, after: State, edit tx: Tx) {
  drafts = after.drafts

  has_true_author =
    drafts.all_new_values(before.drafts, note => note.author, author => author == tx.user_id)
  kept_true_author = tx.keeps_rule("a note's author is whoever drafted it", has_true_author)
  proved require kept_true_author

  // Someone who was over it before there was a quota can still rewrite and delete.
  is_within_quota = drafts.all_new_values(
    before.drafts,
    note => note.author,
    author => {
      access.is_release_manager(tx)
        or drafts.count_by(it => it.author, author) <= access.draft_quota
    },
  )

  kept_within_quota = tx.keeps_rule("a developer adds no draft beyond their quota", is_within_quota)
  proved require kept_within_quota

  is_edited_by_right = drafts.all_changes(before.drafts, (id, was, _) => {
    access.may_edit(tx, was else return true, before.planned_version(id) is not none)
  })

  kept_edited_by_right =
    tx.keeps_rule("only its author or a release manager edits a draft", is_edited_by_right)
  proved require kept_edited_by_right

  // This also covers a published note that's corrected.
  effects_follow_marks = drafts.all_changes(
    before.drafts,
    (id, _, draft) => effect_follows_mark(before, after, id, draft else return true),
  )
    and after.published.notes.all_changes(before.published.notes, (id, was, note) => {
      was is none or effect_follows_mark(before, after, id, note else return true)
    })

  tx.guard_rule("a note's effect follows from its mark", effects_follow_marks)
  proved require if starts_valid(before, tx) { effects_follow_marks }

  // Otherwise a fix could be drafted again under a new id, and be listed as new to those who have
  // its backport.
  originals_stay = drafts.all_changes(before.drafts, (id, was, _) => {
    not after.is_referred_to(id) or after.find_note(id)?.mark == was?.mark
  })

  tx.guard_rule("a draft that another note refers to stays, and keeps its mark", originals_stay)
  proof keeps_what_is_referred_to(before, after)
  proved require if starts_valid(before, tx) { originals_stay }
}

// The original has to be older than this change, so that a note can't be of itself. Its effect is
// read from `after`, since a correction changes a whole chain at once.
fn effect_follows_mark(before: State, after: State, id: Str, note: Note) -> Bool {
  (note.mark.of is none or before.original_of(note.mark) is not none)
    and effect_of(id, note.mark.kind, after.original_of(note.mark)) == note.effect
}

// ## Plans

fn plan_rules(before: State, after: State, edit tx: Tx) {
  State { drafts, plans, .. } = after

  is_by_manager = plans.all_changes(before.plans, (_, _, _) => access.is_release_manager(tx))
  kept_by_manager = tx.keeps_rule("only a release manager plans a version", is_by_manager)
  proved require kept_by_manager

  plans_have_drafts = plans.all_changes(before.plans, (_, _, changed) => {
    plan = changed else return true
    plan.notes.all(id => drafts.has(id))
  })
    and drafts.all_changes(before.drafts, (id, _, _) => {
      drafts.has(id) or plans.count_by(it => it.note, id) == 0
    })

  tx.guard_rule("a plan lists only drafts that exist", plans_have_drafts)
  proof plans_list_only_drafts(after)
  proved require if starts_valid(before, tx) { plans_have_drafts }
}

// ## What's published

fn published_rules(before: State, after: State, edit tx: Tx) {
  Published { releases, notes, corrections } = after.published
  earlier = before.published

  is_by_manager = releases.all_changes(earlier.releases, (_, _, _) => access.is_release_manager(tx))
    and notes.all_changes(earlier.notes, (_, _, _) => access.is_release_manager(tx))
  kept_by_manager = tx.keeps_rule("only a release manager publishes", is_by_manager)
  proved require kept_by_manager

  stays = releases.all_changes(earlier.releases, (_, was, release) => {
    old_release = was else return true
    release?.has_same_place(old_release) == true
  })
    and notes.all_changes(earlier.notes, (_, was, note) => {
      was is none or note?.author == was?.author
    })
    and corrections.all_old_rows(earlier.corrections, _ => false)
  kept_stays = tx.keeps_rule("what's published stays, and keeps its place", stays)
  proved require kept_stays

  // Only a correction changes anything that's published, even an effect.
  is_correction = adds_correction(before, after)
  proved require tx.skips_proof or is_correction or after.published.extends(earlier)
}

// ## A new release

fn release_rules(before: State, after: State, edit tx: Tx) {
  Published { releases, notes, .. } = after.published
  earlier = before.published

  is_after_parent = releases.all_changes(earlier.releases, (_, was, release) => {
    was is not none or earlier.releases.has(release?.parent else return true)
  })

  kept_after_parent = tx.keeps_rule("a release's parent was released before it", is_after_parent)
  proved require kept_after_parent

  is_in_turn = releases.all_changes(earlier.releases, (_, was, changed) => {
    if was is not none { return true }
    release = changed else return true
    release.number == earlier.releases.size() and (release.parent is none) == (release.number == 0)
  })

  tx.guard_rule("releases are numbered in turn, and only the first has no parent", is_in_turn)
  proved require if starts_valid(before, tx) { is_in_turn }

  follows_plan = releases.all_changes(earlier.releases, (name, was, changed) => {
    if was is not none { return true }
    release = changed else return true
    plan = before.plans.get(name) else return false
    release.parent == plan.parent
      and release.entries.map(entry => entry.note) == plan.notes
      and release.entries.all(entry => {
        entry.version == name and notes.read(entry.note, note => note.effect) == entry.effect
      })
  })

  kept_follows_plan = tx.keeps_rule("a release is its plan, with its notes' effects", follows_plan)
  proved require kept_follows_plan

  // So nothing reaches the customers' tables ahead of its version.
  were_drafts = notes.all_changes(earlier.notes, (id, was, note) => {
    if was is not none { return true }
    version = before.planned_version(id) else return false
    before.drafts.read(id, draft => note == draft) == true
      and not after.drafts.has(id)
      and releases.has(version)
      and not earlier.releases.has(version)
  })

  tx.guard_rule(
    "a note is its draft, published with the version that it's planned for",
    were_drafts,
  )
  proved require if starts_valid(before, tx) { were_drafts }

  // Rule 9. The steps that a note inherits are current when it's released.
  proved require tx.skips_proof or releases_only_current_steps(before, after)
}

spec fn releases_only_current_steps(before: State, after: State) -> Bool {
  every id: Text {
    if before.published.notes.row(id) is none and after.published.notes.row(id) is not none {
      after.has_current_steps(id)
    }
  }
}

// Whether each list that this note left out is what its original has now: the same list for a
// backport, and the opposite one for a reversal.
pub spec fn State.has_current_steps(self, id: Text) -> Bool {
  note = @note_row(id) else return true
  of = note.mark.of else return true
  original = @note_row(of) else return true
  (own, theirs) = (note.wording, original.wording)
  if note.mark.kind is :backport {
    (not note.left_out.steps or own.steps == theirs.steps)
      and (not note.left_out.undo_steps or own.undo_steps == theirs.undo_steps)
  } else {
    (not note.left_out.steps or own.steps == theirs.undo_steps)
      and (not note.left_out.undo_steps or own.undo_steps == theirs.steps)
  }
}

// ## Corrections

fn correction_rules(before: State, after: State, edit tx: Tx) {
  Published { releases, notes, corrections } = after.published
  earlier = before.published
  next_number = earlier.corrections.size() + 1
  is_correction = adds_correction(before, after)

  is_recorded = notes.all_changes(earlier.notes, (id, was, note) => {
    was is none
      or note?.reading() == was?.reading()
      or (is_correction and corrections.get(next_number)?.note == id)
  })

  kept_recorded = tx.keeps_rule("a published note changes only by a correction", is_recorded)
  proved require kept_recorded

  is_true_record = corrections.all_changes(earlier.corrections, (number, _, changed) => {
    record = changed else return true
    number == next_number
      and access.is_release_manager(tx)
      and record.corrected_at == tx.now
      and earlier.notes.get(record.note)?.reading() == record.before
      and notes.get(record.note)?.reading() == record.after
  })

  kept_true_record = tx.keeps_rule(
    "a correction is a release manager's, is numbered in turn, and says what changed",
    is_true_record,
  )
  proved require kept_true_record

  keeps_effects = releases.all_changes(earlier.releases, (_, was, changed) => {
    if was is none { return true }
    release = changed else return true
    release.entries.all(entry => notes.read(entry.note, note => note.effect) == entry.effect)
  })

  tx.guard_rule("a corrected release has its notes' effects", keeps_effects)
  proved require if starts_valid(before, tx) { keeps_effects }
}

// Whether this change adds the next record of a correction.
fn adds_correction(before: State, after: State) -> Bool {
  next_number = before.published.corrections.size() + 1
  after.published.corrections.has(next_number) and not before.published.corrections.has(next_number)
}
