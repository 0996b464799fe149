// Helpers for the tests that run the real server on a simulated network, disk and clock.
import json { Json }
import server/scenarios { Reply, TestClient, anonymous, as_user }
import ./main

pub fn with_server(scene: fn()) {
  scenarios.run(main.main, settings: ["ADMIN_NAME=root", "ADMIN_PASSWORD=root password"], scene)
}

// ## Members

pub fn try_login(name: Str, password: Str) -> Reply {
  anonymous().post("/login", json.object().put("name", name).put("password", password).finish())
}

pub fn signed_in(name: Str) -> TestClient {
  as_user(name).with_login(try_login(name, "{name} password"))
}

pub fn add_member(adder: TestClient, name: Str, role: Str) -> Reply {
  body = json.object().put("name", name).put("password", "{name} password").put("role", role)
  adder.post("/members", body.finish())
}

// Adds a member with this role, and logs them in.
pub fn hire(name: Str, role: Str) -> TestClient {
  expect add_member(signed_in("root"), name, role).status() == 201
  signed_in(name)
}

// ## Drafts

// A field that's none is left out of the request.
pub data DraftBody is Json {
  kind: Text = "change",
  of: Text? = none,
  title: Text,
  details: Text? = none,
  steps: List<Text>? = none,
  undo_steps: List<Text>? = none,
}

pub fn post_draft(author: TestClient, body: DraftBody) -> Reply {
  author.post("/drafts", json.encode(body))
}

pub fn put_draft(editor: TestClient, id: Str, body: DraftBody) -> Reply {
  editor.put("/drafts/{id}", json.encode(body))
}

// Saves a new draft, and returns its id.
pub fn save_draft(author: TestClient, body: DraftBody) -> Text {
  post_draft(author, body).text_at("id")
}

// A note whose step is "do TITLE", and whose undo step is "undo TITLE".
pub fn usual_draft(kind: Str, title: Str, of: Text?) -> DraftBody {
  DraftBody { kind, of, title, steps: ["do {title}"], undo_steps: ["undo {title}"] }
}

// These three save a usual draft, and return its id.
pub fn change(author: TestClient, title: Str) -> Text {
  save_draft(author, usual_draft("change", title, none))
}

pub fn backport(author: TestClient, title: Str, of: Str) -> Text {
  save_draft(author, usual_draft("backport", title, of))
}

pub fn reversal(author: TestClient, title: Str, of: Str) -> Text {
  save_draft(author, usual_draft("reversal", title, of))
}

// Each pair of `steps` and `undo_steps` in which this list is sent as one of them, or not at all.
pub fn at_most_one_list(list: List<Text>) -> List<(List<Text>?, List<Text>?)> {
  [(none, none), (list, none), (none, list)]
}

// ## Releases

pub fn plan_version(manager: TestClient, version: Str, parent: Text?, notes: List<Text>) -> Reply {
  manager.put("/plans/{version}", json.object().put("parent", parent).put("notes", notes).finish())
}

pub fn release(manager: TestClient, version: Str) -> Reply {
  manager.post("/releases", json.object().put("version", version).finish())
}

// Releases a version only if this is its plan.
pub fn release_reviewed(
  manager: TestClient,
  version: Str,
  parent: Text?,
  notes: List<Text>,
) -> Reply {
  plan = json.object().put("parent", parent).put("notes", notes)
  manager.post("/releases", json.object().put("version", version).object("plan", plan).finish())
}

// Plans a version and releases it.
pub fn ship(manager: TestClient, version: Str, parent: Text?, notes: List<Text>) {
  expect plan_version(manager, version, parent, notes).status() == 200
  expect release(manager, version).status() == 201
}

// 1.0 - 2.0 - 2.1 - 2.2
//
// 2.0 adds search. 2.1 turns it off and adds export, and 2.2 turns it back on with the steps that
// it inherits. Returns the ids of the notes that add search and bring it back.
pub fn ship_search_that_returns(manager: TestClient) -> (Text, Text) {
  search = save_draft(manager, DraftBody {
    title: "Search",
    steps: ["Install the indexer", "Build the index"],
    undo_steps: ["Remove the indexer"],
  })

  off = save_draft(manager, DraftBody {
    kind: "reversal",
    of: search,
    title: "Turn search off",
    steps: ["Set SEARCH=off"],
    undo_steps: ["Set SEARCH=on"],
  })

  export = save_draft(manager, DraftBody {
    title: "Export",
    steps: ["Create the export folder"],
    undo_steps: ["Delete the export folder"],
  })

  ship(manager, "1.0", none, [])
  ship(manager, "2.0", "1.0", [search])
  ship(manager, "2.1", "2.0", [off, export])
  back_on =
    save_draft(manager, DraftBody { kind: "reversal", of: off, title: "Turn search back on" })
  ship(manager, "2.2", "2.1", [back_on])
  (search, back_on)
}

// ## Corrections

// A field that's none is left out of the request, except `reason`, which is sent as null.
pub data CorrectionBody is Json {
  note: Text,
  reason: Text? = "A slip",
  kind: Text? = none,
  of: Text? = none,
  title: Text? = none,
  details: Text? = none,
  steps: List<Text>? = none,
  undo_steps: List<Text>? = none,
}

pub fn correct(manager: TestClient, body: CorrectionBody) -> Reply {
  manager.post("/corrections", json.encode(body))
}

// Corrects a note's mark to a backport or a reversal of another.
pub fn remark(manager: TestClient, note: Str, kind: Str, of: Str) -> Reply {
  correct(manager, CorrectionBody { note, kind, of })
}

// ## Replies

pub fn changes(from: Str, to: Str) -> Reply { anonymous().get("/changes?from={from}&to={to}") }

// An answer's four lists, with a line for each item and each step.
pub fn told(from: Str, to: Str) -> List<Text> {
  reply = changes(from, to)
  rows(reply, "gained", ["version", "title"]).map(row => "gain {row}")
    + rows(reply, "lost", ["version", "title"]).map(row => "lose {row}")
    + rows(reply, "removals", ["version", "title"]).map(row => "removal {row}")
    + rows(reply, "steps", ["action", "version", "instruction"])
}

// Each item in a list of the reply, as these fields with spaces between them.
pub fn rows(reply: Reply, list: Str, fields: [Str]) -> List<Text> {
  List.filled_by(reply.int_at("{list}.size"), i => {
    fields.map(field => reply.text_at("{list}.{i}.{field}")).join(" ")
  })
}

// One field of each item in a list of the reply.
pub fn listed(reply: Reply, list: Str, field: Str) -> List<Text> { rows(reply, list, [field]) }

pub fn expect_bad_field(reply: Reply, field: Str) {
  expect reply.status() == 400 and reply.text_at("field") == field
}

// The reply's `field` is only compared if one is given.
pub fn expect_conflict(reply: Reply, code: Str, field: Text? = none) {
  expect reply.status() == 409 and reply.text_at("error") == code
  if field is some(name) { expect reply.text_at("field") == name }
}
