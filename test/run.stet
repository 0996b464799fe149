// Runs the built server with the largest version that its limits allow, and kills it afterward.
import exec
import unix
import ./harness {
  Draft, Plan, admin, anonymous, changes, largest_draft, most_notes, most_steps, save_draft, ship,
  start,
}

fn main() {
  var server = start()
  (customer, team) = (anonymous(), admin())
  var ids = List<Text>()
  for _ in 0..most_notes { ids.push(save_draft(team, largest_draft())) }

  ship(team, "1.0", Plan { parent: none, notes: [] })
  ship(team, "2.0", Plan { parent: "1.0", notes: ids })
  var reversals = List<Text>()
  for id in ids.reversed() {
    inheriting = Draft {
      ..largest_draft(),
      kind: "reversal",
      of: id,
      steps: none,
      undo_steps: none,
    }

    reversals.push(save_draft(team, inheriting))
  }

  ship(team, "3.0", Plan { parent: "2.0", notes: reversals })

  // The release is really on the disk.
  _ = exec.stop(server, :kill, 0s)
  server = start()
  up = changes(customer, "1.0", "2.0")
  down = changes(customer, "2.0", "1.0")
  if up.gained.map(item => item.note) != ids or down.lost != up.gained {
    panic("the notes are wrong")
  }

  if up.steps.size != most_notes * most_steps or down.steps != up.steps.reversed() {
    panic("the steps are wrong")
  }

  emptied = changes(customer, "2.0", "3.0")
  if emptied.lost != up.gained or emptied.removals.map(item => item.note) != reversals {
    panic("the removals are wrong")
  }

  if not changes(customer, "1.0", "3.0").removals.is_empty() {
    panic("work that was made and reversed has removals")
  }

  // On Windows, :term is a kill.
  stopped = exec.stop(server, :term, 10s)
  if stopped is not :exited(0) and Process.system() is not :windows {
    panic("the server didn't stop cleanly")
  }
}
