// Tests of the whole server: against a model, under faults, and with requests that are made up.
import tasks
import server/access_test { Customer }
import server/request_search
import server/scenarios { Reply, TestClient, anonymous }
import ./scenes {
  CorrectionBody, DraftBody, backport, change, changes, correct, hire, listed, plan_version,
  release, release_reviewed, remark, reversal, rows, save_draft, ship, signed_in, with_server,
}

with scenarios

// ## A model
// It knows a version as a set of features, and as the notes on the way down to it. It knows nothing
// of effects or positions.

type Feature = search | sync | export

// A note that turns a feature on if its branch has it off, and off if it's on. `choice` picks the
// earlier note about that feature which it copies or reverses.
data Toggle { feature: Feature, choice: u8, length: Length }
type Toggles = List<Toggle> where it.size <= 4

// How many steps and undo steps a note has.
table Length | steps: Size | undo_steps: Size {
  even       | 2           | 2
  one_way    | 3           | 0
  way_back   | 0           | 1
}

data NextVersion { parent_choice: u8, toggles: Toggles, is_released: Bool }
type Versions = List<NextVersion> where it.size <= 6

data ModelVersion { name: Text, features: Set<Text>, notes: List<ModelNote> }

// No two notes have the same details or the same step.
data ModelNote {
  id: Text,
  version: Text,
  feature: Feature,
  turns_on: Bool,
  details: Text,
  steps: List<Text>,
  undo_steps: List<Text>,
}

fn draft_toggle(
  author: TestClient,
  drafted: [ModelNote],
  version: Str,
  toggle: Toggle,
  turns_on: Bool,
) -> ModelNote {
  Toggle { feature, choice, length } = toggle
  details = "note {drafted.size}"
  steps = List.filled_by(length.steps, i => "do {details}.{i}")
  undo_steps = List.filled_by(length.undo_steps, i => "undo {details}.{i}")
  earlier = drafted.filter(note => note.feature == feature)
  original = if earlier.is_empty() { none } else { some(earlier[choice % earlier.size]) }
  kind = match original {
    none => "change"
    some(note) => if note.turns_on == turns_on { "backport" } else { "reversal" }
  }

  body = DraftBody { kind, of: original?.id, title: feature.name, details, steps, undo_steps }
  id = save_draft(author, body)
  ModelNote { id, version, feature, turns_on, details, steps, undo_steps }
}

// A note for each feature that this version has and `other` lacks, oldest first. It's the first on
// this version's branch that turns it on, or else the last that the two share.
fn ModelVersion.extras(self, other: ModelVersion) -> List<ModelNote> {
  @notes.filter(note => {
    turned_on = @notes.filter(each => each.feature == note.feature and each.turns_on)
    on_branch = turned_on.filter(each => not other.notes.has(each))
    @features.has(note.feature.name)
      and not other.features.has(note.feature.name)
      and (on_branch.first()?.id else turned_on.last()?.id) == note.id
  })
}

// The steps that NOTES.md asks for, each as "action instruction note version".
fn expected_steps(start: ModelVersion, target: ModelVersion) -> List<Text> {
  leaving = start.notes.filter(note => not target.notes.has(note))
  arriving = target.notes.filter(note => not start.notes.has(note))
  var chosen = Set<Text>()
  for lost in start.extras(target) {
    chosen.add(last_reversal(arriving, lost.feature) else lost.id)
  }

  for gained in target.extras(start) {
    chosen.add(
      if arriving.has(gained) {
        gained.id
      } else {
        last_reversal(leaving, gained.feature) else panic("the customer's branch reversed it")
      }
    )
  }

  undone = leaving.filter(note => chosen.has(note.id)).reversed()
  applied = arriving.filter(note => chosen.has(note.id))
  undone.flat_map(note => note.undo_steps.map(step => "undo {step} {note.id} {note.version}"))
    + applied.flat_map(note => note.steps.map(step => "apply {step} {note.id} {note.version}"))
}

fn last_reversal(notes: [ModelNote], feature: Feature) -> Text? {
  notes.last_where(note => note.feature == feature and not note.turns_on)?.id
}

// The notes on the way up that turn a feature off, if the customer goes from having it to not.
fn expected_removals(start: ModelVersion, target: ModelVersion) -> List<ModelNote> {
  taken = start.features.difference(target.features)
  target.notes.filter(note => {
    not start.notes.has(note) and not note.turns_on and taken.has(note.feature.name)
  })
}

fn expect_right_answer(start: ModelVersion, target: ModelVersion) {
  reply = changes(start.name, target.name)
  for (list, owner, other) in [("gained", target, start), ("lost", start, target)] {
    expect listed(reply, list, "title").sorted()
      == owner.features.difference(other.features).keys().sorted()
    expect rows(reply, list, ["details", "note", "version"])
      == owner.extras(other).map(note => "{note.details} {note.id} {note.version}")
  }

  expect rows(reply, "removals", ["title", "details", "note", "version"])
    == expected_removals(start, target).map(note => {
      "{note.feature.name} {note.details} {note.id} {note.version}"
    })

  expect rows(reply, "steps", ["action", "instruction", "note", "version"])
    == expected_steps(start, target)
}

// Releases or plans these versions, and checks the answer for every two that are released.
fn compare_with_model(versions: [NextVersion]) {
  with_server(() => {
    root = signed_in("root")
    ship(root, "first", none, [])
    var released: List<ModelVersion> = [ModelVersion { name: "first", features: Set(), notes: [] }]
    var drafted = List<ModelNote>()
    for number, next in versions {
      parent = released[next.parent_choice % released.size]
      var version = ModelVersion { ..parent, name: "v{number}" }, ids = List<Text>()
      for toggle in next.toggles {
        turns_on = not version.features.has(toggle.feature.name)
        note = draft_toggle(root, drafted, version.name, toggle, turns_on)
        ids.push(note.id)
        drafted.push(note)
        version.notes.push(note)
        if turns_on {
          version.features.add(toggle.feature.name)
        } else {
          _ = version.features.swap_remove(toggle.feature.name)
        }
      }

      expect plan_version(root, version.name, parent.name, ids).status() == 200
      if next.is_released {
        expect release(root, version.name).status() == 201
        released.push(version)
      }
    }

    for start in released {
      for target in released { expect_right_answer(start, target) }
    }
  })
}

test "every answer has the model's items and steps, in its order" (versions: Versions) {
  set_time_limit(120s)
  compare_with_model(versions)
}

// Generated histories seldom have so many notes about one change.
test "so does every answer in a history that keeps reversing the same changes" {
  branches: List<(u8, List<Feature>)> = [
    (0, [:search, :sync]),
    (1, [:search, :export, :search, :search]),
    (2, [:sync, :export, :sync, :export]),
    (1, [:search, :sync, :search, :export]),
    (0, [:export, :search, :export, :sync]),
  ]

  compare_with_model(branches.map(((parent_choice, features)) => {
    toggles = features.map(feature => Toggle { feature, choice: parent_choice, length: :even })
    NextVersion { parent_choice, toggles, is_released: true }
  }))
}

// ## Faults

test "whatever fails, a release is whole or absent, and is kept once it's acknowledged" {
  with_server(() => {
    root = signed_in("root")
    ship(root, "1.0", none, [])
    _ = plan_version(root, "2.0", "1.0", [change(root, "search"), change(root, "sync")])
    publisher = root.with_header("idempotency-key", "release-2.0")
    reply = simulate(() => release(publisher, "2.0"))

    is_released = anonymous().get("/releases/2.0").status() == 200
    if reply.end is :status(201) { expect is_released }
    expect root.get("/drafts").int_at("drafts.size") == if is_released { 0 } else { 2 }

    // A manager who got no reply tries again.
    expect release(publisher, "2.0").status() == 201
    answer = changes("1.0", "2.0")
    expect listed(answer, "gained", "title") == ["search", "sync"]
  })
}

test "a customer who asks during a release gets all of it or none" {
  with_server(() => {
    root = signed_in("root")
    ship(root, "1.0", none, [])
    _ = plan_version(root, "2.0", "1.0", [change(root, "search"), change(root, "sync")])
    replies = simulate(only: [], () => tasks.map_index(2, i => {
      if i == 0 { release(root, "2.0") } else { changes("1.0", "2.0") }
    }))

    expect replies[0].status() == 201
    expect replies[1].status() == 404 or replies[1].int_at("gained.size") == 2
  })
}

// ## Made-up requests

// All teams here are one, so this only adds people and their work. It leaves a release,
// corrections, a plan and a draft for the tests to try.
fn set_up_team(name: Str) -> Customer {
  (manager, developer) = (hire("{name}m", "release_manager"), hire("{name}d", "developer"))
  fix = change(developer, "{name} fix")
  parent = listed(anonymous().get("/releases"), "releases", "version").first()
  copied = backport(developer, "released copy", fix)
  (on, off, back) = (change(developer, "on"), change(developer, "off"), change(developer, "back"))
  notes: List<Text> = [copied, on, off, back]
  _ = plan_version(manager, "{name}1", parent, notes)
  expect release_reviewed(manager, "{name}1", parent, notes).status() == 201
  _ = correct(manager, CorrectionBody { note: copied, details: "Corrected" })
  _ = remark(manager, off, "reversal", on)
  _ = remark(manager, back, "backport", on)
  _ = plan_version(manager, "{name}2", "{name}1", [reversal(developer, "{name} reversal", fix)])
  _ = changes("{name}1", "{name}1")
  Customer {
    people: [manager, developer],
    refused: [
      (developer, "PUT DELETE /plans/*"),
      (developer, "POST /releases"),
      (developer, "POST /corrections"),
      (developer, "POST DELETE /members/*"),
    ],
  }
}

test "each route refuses those whom it isn't for" {
  set_time_limit(5m)
  access_test.run(with_server, set_up_team, [
    :shared("/*"),  // The team shares everything.
    // What's released is public.
    :shared_reply("GET /releases"),
    :shared_reply("GET /releases/:version"),
    :shared_reply("GET /changes"),
    :shared_reply("GET /corrections"),
  ])
}

test "no sequence of requests breaks a rule" (seed: request_search.Seed) {
  set_time_limit(5m)
  request_search.run(with_server, seed, set_up_team)
}
