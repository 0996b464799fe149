// The team's roles, and who may do what.
import json { Json }
import server/saved_state { Tx }
import ./note { Note }

// Each role includes those before it. The admin comes from the server's settings.
pub table Role    | rank: Int {
  developer       | 0
  release_manager | 1
  admin           | 2
}

pub Role is Json

pub fn role_with_rank(rank: Int) -> Role {
  Role.all.first_where(role => role.rank == rank) else panic("ranks only come from Role")
}

pub fn is_release_manager(tx: Tx) -> Bool { tx.role >= Role.release_manager.rank }

// A planned draft is closed to its author, so that what's published is what the manager reviewed.
pub fn may_edit(tx: Tx, draft: Note, is_planned: Bool) -> Bool {
  is_release_manager(tx) or (draft.author == tx.user_id and not is_planned)
}

// How many drafts a developer may have. They're kept in memory, which customers' answers need too.
pub const draft_quota = 1_000
