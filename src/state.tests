// These tests break each named rule in rules.stet on purpose. The routes never do, so nothing else
// would notice if a rule were weakened or removed.
import ./access { Role }
import ./correction_record { Correction }
import ./history { Entry }
import ./note { Effect, Title, Wording }
import ./published { Release }

fn change_by(author: Str, id: Str) -> Note {
  Note {
    author,
    mark: Mark { kind: :change, of: none },
    effect: Effect { change: id, adds: true },
    wording: Wording { title: "Dark mode", details: "", steps: [], undo_steps: [] },
  }
}

fn backport_of(id: Str) -> Note {
  Note { ..change_by("ann", id), mark: Mark { kind: :backport, of: id } }
}

fn release_after(parent: Text?, number: Size) -> Release {
  Release { parent, number, released_at: Moment.epoch(), entries: [] }
}

// Ann has drafted "fix", and "copy" as its backport. Version 1.0 and the note "old" are published,
// with one correction, and 1.1 is planned with her draft "next".
fn sample_state() -> State {
  var state = State {}
  state.drafts.insert("fix", change_by("ann", "fix"))
  state.drafts.insert("copy", backport_of("fix"))
  state.drafts.insert("next", change_by("ann", "next"))
  state.plans.insert("1.1", Version { parent: "1.0", notes: ["next"] })
  state.published.releases.insert("1.0", release_after(none, 0))
  state.published.notes.insert("old", change_by("ann", "old"))
  record = retitle(edit state, "Dark mode")
  state.published.corrections.insert(1, record)
  state
}

// Releases 1.1 as it's planned.
fn publish_next(edit state: State) {
  note = change_by("ann", "next")
  entry = Entry { version: "1.1", note: "next", effect: note.effect }
  state.published.releases.insert("1.1", Release { ..release_after("1.0", 1), entries: [entry] })
  state.published.notes.insert("next", note)
  state.drafts.remove("next")
  state.plans.remove("1.1")
}

// Returns the name of the rule that this edit of the sample breaks, if any.
fn broken_rule(user_id: Str, role: Role, make_edit: fn(edit State)) -> Text? {
  broken_rule_from(sample_state(), user_id, role, make_edit)
}

fn broken_rule_from(before: State, user_id: Str, role: Role, make_edit: fn(edit State)) -> Text? {
  var after = copy before, tx = saved_state.fake_tx(user_id, Moment.epoch(), role.rank)
  make_edit(edit after)
  saved_state.run_rules(before, after, edit tx)
  tx.broken_rule.map(rule => "{rule.text()}")
}

test "nobody drafts a note in another's name" {
  expect broken_rule("bo", :developer, state => state.drafts.insert("new", change_by("bo", "new")))
    is none
  expect broken_rule("bo", :developer, state => state.drafts.insert("new", change_by("ann", "new")))
    == "a note's author is whoever drafted it"
}

// Returns the rule that's broken by this edit of Bo's, once Bo has drafts "0", "1" and so on.
fn broken_with_drafts(count: Int, role: Role, make_edit: fn(edit State)) -> Text? {
  var before = sample_state()
  for i in 0..count { before.drafts.insert("{i}", change_by("bo", "{i}")) }
  broken_rule_from(before, "bo", role, make_edit)
}

test "only a developer has a quota, and it counts just their own drafts" {
  (count, role) = (each(999, 1_000, 1_005), each(Role.all))
  broken =
    broken_with_drafts(count, role, state => state.drafts.insert("new", change_by("bo", "new")))
  if role is :developer and count >= 1_000 {
    expect broken == "a developer adds no draft beyond their quota"
  } else {
    expect broken is none
  }
}

test "a developer who's already over the quota can rewrite and delete" {
  expect broken_with_drafts(1_005, :developer, state => state.drafts.remove("0")) is none
  expect broken_with_drafts(1_005, :developer, state => {
    _ = state.drafts.update("0", draft => draft.wording.title = "Reworded")
  }) is none
}

test "only its author or a release manager edits a draft" {
  expect broken_rule("ann", :developer, state => state.drafts.remove("copy")) is none
  expect broken_rule("mia", :release_manager, state => state.drafts.remove("copy")) is none
  expect broken_rule("bo", :developer, state => state.drafts.remove("copy"))
    == "only its author or a release manager edits a draft"
}

test "a backport can't pass for a change of its own" {
  posing = Note { ..backport_of("fix"), effect: Effect { change: "new", adds: true } }
  expect broken_rule("ann", :developer, state => state.drafts.insert("new", backport_of("fix")))
    is none
  expect broken_rule("ann", :developer, state => state.drafts.insert("new", posing))
    == "a note's effect follows from its mark"
}

test "a fix can't be deleted from under its backport" {
  expect broken_rule("ann", :developer, state => state.drafts.remove("fix"))
    == "a draft that another note refers to stays, and keeps its mark"
}

test "only a release manager plans a version" {
  plan = Version { parent: none, notes: ["fix"] }
  expect broken_rule("mia", :release_manager, state => state.plans.put("2.0", plan)) is none
  expect broken_rule("ann", :developer, state => state.plans.put("2.0", plan))
    == "only a release manager plans a version"
}

test "a plan can't list a missing draft, or lose one" {
  expect broken_rule("root", :admin, state => {
    state.plans.put("2.0", Version { parent: "1.0", notes: ["fix", "old"] })
  }) == "a plan lists only drafts that exist"

  expect broken_rule("root", :admin, state => state.drafts.remove("next"))
    == "a plan lists only drafts that exist"
  expect broken_rule("root", :admin, state => {
    state.drafts.remove("next")
    state.plans.remove("1.1")
  }) is none
}

test "a planned draft is closed to its author" {
  wording = Wording { title: "Reworded", details: "", steps: [], undo_steps: [] }
  reworded = Note { ..change_by("ann", "next"), wording }
  expect broken_rule("mia", :release_manager, state => state.drafts.put("next", reworded)) is none
  expect broken_rule("ann", :developer, state => state.drafts.put("next", reworded))
    == "only its author or a release manager edits a draft"
}

test "only a release manager publishes" {
  next = release_after("1.0", 1)
  expect broken_rule("mia", :release_manager, state => publish_next(edit state)) is none
  expect broken_rule("ann", :developer, state => state.published.releases.put("1.1", next))
    == "only a release manager publishes"
  expect broken_rule(
    "ann",
    :developer,
    state => state.published.notes.put("new", change_by("ann", "new")),
  ) == "only a release manager publishes"
}

test "not even the admin removes what's published, or changes a release, an author or a record" {
  rule = "what's published stays, and keeps its place"
  expect broken_by_admin(state => state.published.releases.remove("1.0")) == rule
  expect broken_by_admin(state => state.published.releases.put("1.0", release_after(none, 1)))
    == rule
  expect broken_by_admin(state => state.published.notes.remove("old")) == rule
  expect broken_by_admin(state => state.published.notes.put("old", change_by("bo", "old"))) == rule
  expect broken_by_admin(state => state.published.corrections.remove(1)) == rule
  expect broken_by_admin(state => {
    _ = state.published.corrections.update(1, record => record.reason = "A better reason")
  }) == rule
}

fn broken_by_admin(make_edit: fn(edit State)) -> Text? { broken_rule("root", :admin, make_edit) }

// Gives the note "old" this title, and returns the record of that.
fn retitle(edit state: State, title: Title) -> Correction {
  was = state.published.notes.get("old") else panic("the sample has that note")
  note = Note { ..was, wording: Wording { ..was.wording, title } }
  state.published.notes.put("old", note)
  Correction {
    note: "old",
    version: "1.0",
    reason: "A typo",
    corrected_at: Moment.epoch(),
    before: was.reading(),
    after: note.reading(),
  }
}

// Returns the rule that's broken if "old" is retitled, and its record has this number and fault.
fn broken_by_record(number: Int, spoil: fn(edit Correction)) -> Text? {
  broken_by_admin(state => {
    var record = retitle(edit state, "Night mode")
    spoil(edit record)
    state.published.corrections.insert(number, record)
  })
}

test "a published note can't change without the next record" {
  rule = "a published note changes only by a correction"
  expect broken_by_record(2, _ => {}) is none
  expect broken_by_admin(state => _ = retitle(edit state, "Night mode")) == rule
  expect broken_by_record(3, _ => {}) == rule
  expect broken_by_record(2, record => record.note = "next") == rule
}

test "a record can't misstate a correction, skip a number or be a developer's" {
  rule = "a correction is a release manager's, is numbered in turn, and says what changed"
  expect broken_by_record(2, record => record.before.wording.details = "Never said") == rule
  expect broken_by_record(2, record => record.after.wording.details = "Never said") == rule
  expect broken_by_record(2, record => record.corrected_at = Moment.from_ms(1)) == rule
  for (role, number) in [(Role.admin, 3), (Role.developer, 2)] {
    expect broken_rule("ann", role, state => {
      record = retitle(edit state, "Dark mode")
      state.published.corrections.insert(number, record)
    }) == rule
  }
}

test "a release can't be its own parent" {
  looped = release_after("1.1", 1)
  expect broken_rule("root", :admin, state => state.published.releases.put("1.1", looped))
    == "a release's parent was released before it"
}

// Returns the rule that's broken if 1.1 is released with this fault.
fn broken_by_release(spoil: fn(edit Release)) -> Text? {
  broken_rule("root", :admin, state => {
    publish_next(edit state)
    _ = state.published.releases.update("1.1", release => spoil(edit release))
  })
}

test "a later release can't lack a parent, or skip a number" {
  rule = "releases are numbered in turn, and only the first has no parent"
  expect broken_by_release(release => release.parent = none) == rule
  expect broken_by_release(release => release.number = 2) == rule
}

test "a release can't depart from its plan, or misstate a note's effect" {
  rule = "a release is its plan, with its notes' effects"
  expect broken_by_release(release => release.entries.clear()) == rule
  expect broken_by_release(release => release.entries[0].version = "1.0") == rule
  expect broken_by_release(release => release.entries[0].effect.adds = false) == rule
  expect broken_by_release(release => release.entries[0].effect.change = "fix") == rule
  expect broken_rule("root", :admin, state => {
    state.published.releases.put("unplanned", release_after("1.0", 1))
  }) == rule

  expect broken_rule("root", :admin, state => {
    publish_next(edit state)
    state.published.notes.remove("next")
  }) == rule
}

test "a note can't be published early, or differ from its draft" {
  rule = "a note is its draft, published with the version that it's planned for"
  for id in ["fix", "next"] {
    expect broken_rule("root", :admin, state => {
      state.plans.remove("1.1")
      state.drafts.remove(id)
      state.published.notes.insert(id, change_by("ann", id))
    }) == rule
  }

  expect broken_rule("root", :admin, state => {
    publish_next(edit state)
    _ = state.published.notes.update("next", note => note.wording.details = "Unreviewed")
  }) == rule

  expect broken_rule("ann", :release_manager, state => {
    publish_next(edit state)
    state.drafts.insert("next", change_by("ann", "next"))
  }) == rule
}

// Returns the rule that's broken by this edit, once 1.1 has been released.
fn broken_after_release(make_edit: fn(edit State)) -> Text? {
  var released = sample_state()
  publish_next(edit released)
  broken_rule_from(released, "root", :admin, make_edit)
}

fn broken_by_editing_release(spoil: fn(edit Release)) -> Text? {
  broken_after_release(state => {
    _ = state.published.releases.update("1.1", release => spoil(edit release))
  })
}

test "a release keeps its parent, its time and its list of notes" {
  rule = "what's published stays, and keeps its place"
  expect broken_by_editing_release(release => release.parent = none) == rule
  expect broken_by_editing_release(release => release.released_at = Moment.from_ms(1)) == rule
  expect broken_by_editing_release(release => release.entries.clear()) == rule
  expect broken_by_editing_release(release => release.entries[0].note = "old") == rule
  expect broken_by_editing_release(release => release.entries[0].version = "1.0") == rule
}

test "a published effect can't change without its mark" {
  expect broken_by_editing_release(release => release.entries[0].effect.change = "old")
    == "a corrected release has its notes' effects"
  expect broken_after_release(state => {
    _ = state.published.notes.update("next", note => note.effect.change = "old")
  }) == "a note's effect follows from its mark"
}

test "a published mark can't change without a record" {
  expect broken_after_release(state => state.published.notes.put("next", backport_of("old")))
    == "a published note changes only by a correction"
}
