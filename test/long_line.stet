// Corrects notes at both ends of a line of 3,000 versions, on the built server.
import exec
import web
import ./harness {
  Draft, Plan, admin, anonymous, changes, mark_as_backport, save_draft, ship, start,
}

const line_length = 3_000

fn save_change(team: web.Client, title: Str) -> Text {
  save_draft(team, Draft { kind: "change", title })
}

fn main() {
  var server = start()
  team = admin()
  (fix, search) = (save_change(team, "Fix CSV"), save_change(team, "Search"))
  ship(team, "1.0", Plan { parent: none, notes: [] })
  ship(team, "2.0", Plan { parent: "1.0", notes: [fix, search] })

  var ids = List<Text>(), newest: Text = "1.0"
  for number in 1..=line_length {
    notes = List.filled_by(3, i => save_change(team, "Change {number}.{i}"))
    ship(team, "line-{number}", Plan { parent: newest, notes })
    ids.append(notes)
    newest = "line-{number}"
  }

  if mark_as_backport(team, ids[0], fix).status != 201 { panic("the first note wasn't corrected") }
  if changes(anonymous(), newest, "2.0").gained.map(item => item.note) != [search] {
    panic("the fix is still new")
  }

  refused = mark_as_backport(team, ids[ids.size - 1], fix)
  if refused.status != 409
      or not refused.body.contains("already_present")
      or not refused.body.contains("version {newest} ") {
    panic("the last note wasn't refused for its own version")
  }

  _ = exec.stop(server, :kill, 0s)
}
