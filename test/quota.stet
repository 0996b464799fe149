// Fills a developer's quota with the largest drafts, on the built server with 1 GB of memory.
import exec
import json
import web
import ./harness {
  Draft, Plan, admin, anonymous, changes, hire, largest_draft, save_draft, save_plan, ship, start,
}

const quota = 1_000

fn start_with_one_gb() -> exec.Child { start([exec.EnvVar { name: "STET_MEMORY", value: "1G" }]) }

fn check_no_room(developer: web.Client) {
  request = web.Request { method: "POST", body: :json(json.encode(largest_draft())) }
  :response(reply) = developer.send("/drafts", request) else panic("the server didn't respond")
  if reply.status != 409 or not reply.body.contains("too_many_drafts") {
    panic("a draft over the quota wasn't refused")
  }
}

fn main() {
  var server = start_with_one_gb()
  (team, mia, dev) = (admin(), hire("mia", "release_manager"), hire("dev", "developer"))
  ship(team, "1.0", Plan { parent: none, notes: [] })
  notes = List.filled_by(300, _ => save_draft(team, largest_draft()))
  ship(team, "7.0", Plan { parent: "1.0", notes })
  ids = List.filled_by(quota, _ => save_draft(dev, largest_draft()))
  check_no_room(dev)

  _ = exec.stop(server, :kill, 0s)
  server = start_with_one_gb()
  if changes(anonymous(), "1.0", "7.0").gained.map(item => item.note) != notes {
    panic("the answer is wrong")
  }

  check_no_room(dev)

  rewrite = web.Request { method: "PUT", body: :json(json.encode(largest_draft())) }
  _ = dev.request("/drafts/{ids[0]}", rewrite)
  _ = dev.request("/drafts/{ids[0]}", web.Request { method: "DELETE" })
  _ = save_draft(dev, largest_draft())
  check_no_room(dev)

  // A planned draft counts until it's released.
  plan = Plan { parent: "7.0", notes: [ids[1]] }
  save_plan(mia, "7.1", plan)
  check_no_room(dev)
  ship(mia, "7.1", plan)
  _ = save_draft(dev, largest_draft())
  check_no_room(dev)

  small = Draft { kind: "change", title: "Small" }
  for manager in [mia, team] {
    for _ in 0..=quota { _ = save_draft(manager, small) }
  }

  _ = save_draft(hire("ann", "developer"), small)
  _ = exec.stop(server, :kill, 0s)
}
