// These tests break each rule in `State.rules` on purpose. The routes never do, so nothing else
// would notice if a rule were weakened or removed.
import ./access { Role }
import ./note { Effect, Wording }

fn change_by(author: Str, id: Str) -> Note {
  Note {
    author,
    mark: Mark { kind: :change, of: none },
    effect: Effect { change: id, adds: true },
    wording: Wording { title: "Dark mode", details: "", steps: [], undo_steps: [] },
  }
}

fn backport_of(id: Str) -> Note {
  Note { ..change_by("ann", id), mark: Mark { kind: :backport, of: id } }
}

// Ann has drafted "fix", and "copy" as its backport.
fn sample_state() -> State {
  var state = State {}
  state.drafts.insert("fix", change_by("ann", "fix"))
  state.drafts.insert("copy", backport_of("fix"))
  state
}

// Returns the name of the rule that this edit of the sample breaks, if any.
fn broken_rule(user_id: Str, role: Role, make_edit: fn(edit State)) -> Text? {
  before = sample_state()
  var after = copy before, tx = saved_state.fake_tx(user_id, Moment.epoch(), role.rank)
  make_edit(edit after)
  saved_state.run_rules(before, after, edit tx)
  tx.broken_rule.map(rule => "{rule.text()}")
}

test "nobody drafts a note in another's name" {
  expect broken_rule("bo", :developer, state => state.drafts.insert("new", change_by("bo", "new")))
    is none
  expect broken_rule("bo", :developer, state => state.drafts.insert("new", change_by("ann", "new")))
    == "a note's author is whoever drafted it"
}

test "only its author or a release manager edits a draft" {
  expect broken_rule("ann", :developer, state => state.drafts.remove("copy")) is none
  expect broken_rule("mia", :release_manager, state => state.drafts.remove("copy")) is none
  expect broken_rule("bo", :developer, state => state.drafts.remove("copy"))
    == "only its author or a release manager edits a draft"
}

test "a backport can't pass for a change of its own" {
  posing = Note { ..backport_of("fix"), effect: Effect { change: "new", adds: true } }
  expect broken_rule("ann", :developer, state => state.drafts.insert("new", backport_of("fix")))
    is none
  expect broken_rule("ann", :developer, state => state.drafts.insert("new", posing))
    == "a note's effect follows from its mark"
}

test "a fix can't be deleted from under its backport" {
  expect broken_rule("ann", :developer, state => state.drafts.remove("fix"))
    == "a note that another refers to stays, and keeps its mark"
}

test "only a release manager plans a version" {
  plan = Version { parent: none, notes: ["fix"] }
  expect broken_rule("mia", :release_manager, state => state.plans.put("2.0", plan)) is none
  expect broken_rule("ann", :developer, state => state.plans.put("2.0", plan))
    == "only a release manager plans a version"
}
