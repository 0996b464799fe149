// Corrects a note that 3,000 of the largest notes follow, on the built server. That's more than the
// store lets one change write by default.
import exec
import ./harness {
  Draft, Plan, admin, anonymous, changes, largest_draft, mark_as_backport, most_notes, save_draft,
  ship, start,
}

fn main() {
  var server = start()
  team = admin()
  (fix, copied) = (save_draft(team, largest_draft()), save_draft(team, largest_draft()))
  ship(team, "1.0", Plan { parent: none, notes: [] })
  ship(team, "2.0", Plan { parent: "1.0", notes: [fix] })
  ship(team, "1.1", Plan { parent: "1.0", notes: [copied] })

  // Each note reverses the one before, so every version ends with the change that 1.1 added.
  var latest = copied, parent: Text = "1.1"
  for version in ["1.2", "1.3", "1.4"] {
    var notes = List<Text>()
    for _ in 0..most_notes {
      latest = save_draft(team, Draft { ..largest_draft(), kind: "reversal", of: latest })
      notes.push(latest)
    }

    ship(team, version, Plan { parent, notes })
    parent = version
  }

  if mark_as_backport(team, copied, fix).status != 201 { panic("the note wasn't corrected") }

  // The correction is really on the disk.
  _ = exec.stop(server, :kill, 0s)
  server = start()
  answer = changes(anonymous(), "1.4", "2.0")
  if not answer.gained.is_empty() or not answer.lost.is_empty() { panic("the chain didn't follow") }
  _ = exec.stop(server, :kill, 0s)
}
