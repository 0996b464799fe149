// What the scripts need to start the built server and call it. PROGRAM is the server's path, and
// URL is where it listens.
import exec
import json { Json }
import settings
import web

data Login is Json { name: Text, password: Text }
data NewMember is Json { name: Text, password: Text, role: Text }
data Session is Json { token: Text }

pub data Draft is Json {
  kind: Text,
  of: Text? = none,
  title: Text,
  details: Text = "",
  steps: List<Text>? = [],
  undo_steps: List<Text>? = [],
}

data Added is Json { id: Text }
pub data Plan is Json { parent: Text?, notes: List<Text> }
data NewRelease is Json { version: Text, plan: Plan }
data Release is Json { version: Text }

pub data Item is Json { note: Text }

pub data Summary is Json {
  gained: List<Item>,
  lost: List<Item>,
  removals: List<Item>,
  steps: List<Item>,
}

pub const most_notes = 1_000
pub const most_steps = 100
const admin_name: Literal = "root"
const password: Literal = "a long password"

// Starts the server, and waits until it says that it's ready.
pub fn start(more_settings: [exec.EnvVar] = []) -> exec.Child {
  program = settings.program("PROGRAM") else panic("PROGRAM isn't set")
  options = exec.Start {
    output: :pipe,
    settings: [
      exec.EnvVar { name: "ADMIN_NAME", value: "{admin_name}" },
      exec.EnvVar { name: "ADMIN_PASSWORD", value: "{password}" },
    ] + more_settings,
    overrides: exec.any_environment(),
  }

  :started(server) = exec.start(program, options) else panic("the server didn't start")
  if Exec.stream(server, :output)?.next() is none { panic("the server didn't start") }
  server
}

pub fn anonymous() -> web.Client { web.Client { site: web.site(url()) } }

pub fn admin() -> web.Client { signed_in(admin_name) }

// Adds a member with this role, and logs them in.
pub fn hire(name: Str, role: Str) -> web.Client {
  _ = admin().post_json<Added>("/members", json.encode(NewMember { name, password, role }))
  signed_in(name)
}

fn signed_in(name: Str) -> web.Client {
  login = Login { name, password }
  token = anonymous().post_json<Session>("/login", json.encode(login)).token
  web.Client { site: web.site(url()), auth: web.bearer_from_secret(copy token, url()) }
}

fn url() -> Url { settings.url("URL") else panic("URL isn't set") }

// Returns the draft's id.
pub fn save_draft(team: web.Client, draft: Draft) -> Text {
  team.post_json<Added>("/drafts", json.encode(draft)).id
}

pub fn largest_draft() -> Draft {
  steps = List.filled_by(most_steps, _ => "s".repeat(80))
  Draft {
    kind: "change",
    title: "🚀".repeat(200),
    details: "d".repeat(8_000),
    steps,
    undo_steps: steps,
  }
}

pub fn save_plan(team: web.Client, version: Str, plan: Plan) {
  _ = team.request("/plans/{version}", web.Request {
    method: "PUT",
    body: :json(json.encode(plan)),
  })
}

pub fn ship(team: web.Client, version: Str, plan: Plan) {
  save_plan(team, version, plan)
  _ = team.post_json<Release>("/releases", json.encode(NewRelease { version, plan }))
}

pub fn changes(customer: web.Client, from: Str, to: Str) -> Summary {
  reply = customer.request("/changes?from={from}&to={to}", web.Request { max_body: 64 << 20 })
  json.decode<Summary>(reply.body)
}

data Correction is Json { note: Text, reason: Text, kind: Text, of: Text }

// Returns the response, whatever its status.
pub fn mark_as_backport(team: web.Client, note: Str, of: Str) -> web.Response {
  body = json.encode(Correction { note, reason: "Marked as new", kind: "backport", of })
  :response(response) = team.send("/corrections", web.Request { method: "POST", body: :json(body) })
    else panic("the server didn't respond")
  response
}
