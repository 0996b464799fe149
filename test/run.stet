// Runs the built server with the largest version that its limits allow, and kills it afterward.
// PROGRAM is the server's path, and URL is where it listens.
import exec
import json { Json }
import settings
import unix
import web

data Login is Json { name: Text, password: Text }
data Session is Json { token: Text }

data Draft is Json {
  kind: Text,
  title: Text,
  details: Text,
  steps: List<Text>,
  undo_steps: List<Text>,
}

data Drafted is Json { id: Text }
data Plan is Json { parent: Text?, notes: List<Text> }
data Release is Json { version: Text }

data Item is Json { note: Text }
data Summary is Json { gained: List<Item>, lost: List<Item>, steps: List<Item> }

const most_notes = 1_000
const most_steps = 100
const admin_name: Literal = "root"
const admin_password: Literal = "a long password"

// Starts the server, and waits until it says that it's ready.
fn start() -> exec.Child {
  program = settings.program("PROGRAM") else panic("PROGRAM isn't set")
  options = exec.Start {
    output: :pipe,
    settings: [
      exec.EnvVar { name: "ADMIN_NAME", value: "{admin_name}" },
      exec.EnvVar { name: "ADMIN_PASSWORD", value: "{admin_password}" },
    ],
    overrides: exec.any_environment(),
  }

  :started(server) = exec.start(program, options) else panic("the server didn't start")
  if Exec.stream(server, :output)?.next() is none { panic("the server didn't start") }
  server
}

fn largest_draft() -> Draft {
  steps = List.filled_by(most_steps, _ => "s".repeat(80))
  Draft {
    kind: "change",
    title: "🚀".repeat(200),
    details: "d".repeat(8_000),
    steps,
    undo_steps: steps,
  }
}

fn ship(team: web.Client, version: Str, plan: Plan) {
  _ = team.request("/plans/{version}", web.Request {
    method: "PUT",
    body: :json(json.encode(plan)),
  })

  _ = team.post_json<Release>("/releases", json.encode(Release { version }))
}

fn changes(customer: web.Client, from: Str, to: Str) -> Summary {
  reply = customer.request("/changes?from={from}&to={to}", web.Request { max_body: 64 << 20 })
  json.decode<Summary>(reply.body)
}

fn main() {
  url = settings.url("URL") else panic("URL isn't set")
  customer = web.Client { site: web.site(url) }
  var server = start()
  token = customer.post_json<Session>("/login", json.encode(Login {
    name: admin_name,
    password: admin_password,
  })).token

  team = web.Client { site: web.site(url), auth: web.bearer_from_secret(copy token, url) }

  var ids = List<Text>()
  for _ in 0..most_notes {
    ids.push(team.post_json<Drafted>("/drafts", json.encode(largest_draft())).id)
  }

  ship(team, "1.0", Plan { parent: none, notes: [] })
  ship(team, "2.0", Plan { parent: "1.0", notes: ids })

  // The release is really on the disk.
  _ = exec.stop(server, :kill, 0s)
  server = start()
  up = changes(customer, "1.0", "2.0")
  down = changes(customer, "2.0", "1.0")
  if up.gained.map(item => item.note) != ids or down.lost != up.gained {
    panic("the notes are wrong")
  }

  if up.steps.size != most_notes * most_steps or down.steps != up.steps.reversed() {
    panic("the steps are wrong")
  }

  // On Windows, :term is a kill.
  stopped = exec.stop(server, :term, 10s)
  if stopped is not :exited(0) and Process.system() is not :windows {
    panic("the server didn't stop cleanly")
  }
}
