// The stored data, and the rules that every change to it follows.
import server/saved_state { Tx }
import server/store
import ./note { Note }

pub type State { pub drafts: store.Table<Text, Note> = store.Table() }
pub State is store.Tables

pub const database = saved_state.Database<State>.new()

pub State is saved_state.Stored {
  keeps_members = true

  fn rules(before: State, after: State, edit tx: Tx) {
    // A new table won't compile until it's listed here.
    State { drafts } = after

    true_author = drafts.all_new_values(before.drafts, note => note.author, id => id == tx.user_id)
    tx.guard_rule("a note's author is whoever drafted it", true_author)
  }
}
