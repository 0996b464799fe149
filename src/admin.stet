// The admin, who comes from the server's settings and is only removed by being replaced there.
import server/members
import server/saved_state { Tx }
import ./access { Role }
import ./state { database }

// Adds the admin whom the settings name, if they're new, and removes every earlier one in the same
// change. Call it before serving.
pub fn replace_from_settings() {
  members.add_admin_from_env_with(
    "ADMIN_NAME",
    "ADMIN_PASSWORD",
    database,
    role: Role.admin.rank,
    (draft, added) => remove_admins_except(edit draft.tx, added.id),
  )
}

// No admin outranks another, so this needs the app's own permission. Their notes stay with the
// team.
fn remove_admins_except(edit tx: Tx, kept_id: Str) {
  earlier = tx.members.list().items
    .filter(member => member.role == Role.admin.rank and member.id != kept_id)
  for member in earlier {
    members.remove_account(edit tx, member.id, members.allowed_by_app(), database)
  }
}
