// The stored data, and the rules that every change to it follows.
import server/saved_state { Tx }
import server/store
import ./access
import ./note { Note }

pub type State { pub drafts: store.Table<Text, Note> = store.Table() }
pub State is store.Tables

pub const database = saved_state.Database<State>.new()

pub State is saved_state.Stored {
  keeps_members = true

  fn rules(before: State, after: State, edit tx: Tx) {
    // A new table won't compile until it's listed here.
    State { drafts } = after

    true_author = drafts.all_new_values(before.drafts, note => note.author, id => id == tx.user_id)
    tx.guard_rule("a note's author is whoever drafted it", true_author)

    edited_by_right = drafts.all_old_rows(before.drafts, draft => access.may_edit(tx, draft))
    tx.guard_rule("only its author or a release manager edits a draft", edited_by_right)
  }
}
