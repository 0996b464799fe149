// These tests break each rule in `State.rules` on purpose. The routes never do, so nothing else
// would notice if a rule were weakened or removed.
import ./access { Role }
import ./note { Wording }

fn note_by(author: Str) -> Note {
  Note { author, wording: Wording { title: "Dark mode", details: "", steps: [], undo_steps: [] } }
}

// Returns the name of the rule that this edit breaks, if any. It starts from one draft of Ann's.
fn broken_rule(user_id: Str, role: Role, make_edit: fn(edit State)) -> Text? {
  var before = State {}
  before.drafts.insert("draft", note_by("ann"))
  var after = copy before, tx = saved_state.fake_tx(user_id, Moment.epoch(), role.rank)
  make_edit(edit after)
  saved_state.run_rules(before, after, edit tx)
  tx.broken_rule.map(rule => "{rule.text()}")
}

test "nobody drafts a note in another's name" {
  expect broken_rule("bo", :developer, state => state.drafts.insert("new", note_by("bo"))) is none
  expect broken_rule("bo", :developer, state => state.drafts.insert("new", note_by("ann")))
    == "a note's author is whoever drafted it"
}

test "only its author or a release manager edits a draft" {
  expect broken_rule("ann", :developer, state => state.drafts.remove("draft")) is none
  expect broken_rule("mia", :release_manager, state => state.drafts.remove("draft")) is none
  expect broken_rule("bo", :developer, state => state.drafts.remove("draft"))
    == "only its author or a release manager edits a draft"
}
