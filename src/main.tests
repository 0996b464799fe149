// Tests of the whole server: against a model, under faults, and with requests that are made up.
import json
import tasks
import server/access_test { Customer }
import server/request_search
import server/scenarios { Reply, TestClient, anonymous }
import server/two_worlds
import ./scenes {
  backport, change, hire, listed, plan_version, release, reversal, ship, signed_in, with_server,
}

with scenarios

// ## A model
// It knows a version only as a set of features, and nothing of notes or histories.

type Feature = search | sync | export

// A note that turns a feature on if its branch has it off, and off if it's on. `choice` picks the
// earlier note about that feature which it copies or reverses.
data Toggle { feature: Feature, choice: u8 }
type Toggles = List<Toggle> where it.size <= 4

data NextVersion { parent_choice: u8, toggles: Toggles, is_released: Bool }
type Versions = List<NextVersion> where it.size <= 6

data ModelVersion { name: Text, features: Set<Text> }
data ModelNote { id: Text, feature: Feature, turns_on: Bool }

fn draft_toggle(
  author: TestClient,
  edit drafted: List<ModelNote>,
  toggle: Toggle,
  turns_on: Bool,
) -> Text {
  (on, off) = ("+{toggle.feature.name}", "-{toggle.feature.name}")
  steps: List<Text> = [if turns_on { on } else { off }]
  undo_steps: List<Text> = [if turns_on { off } else { on }]
  earlier = drafted.filter(note => note.feature == toggle.feature)
  original = if earlier.is_empty() { none } else { some(earlier[toggle.choice % earlier.size]) }
  kind = match original {
    none => "change"
    some(note) => if note.turns_on == turns_on { "backport" } else { "reversal" }
  }

  body = json.object().put("kind", kind).put("of", original?.id).put("title", toggle.feature.name)
  id = author.post("/drafts", body.put("steps", steps).put("undo_steps", undo_steps).finish())
    .text_at("id")
  drafted.push(ModelNote { id, feature: toggle.feature, turns_on })
  id
}

fn expect_right_answer(start: ModelVersion, target: ModelVersion) {
  reply = anonymous().get("/changes?from={start.name}&to={target.name}")
  gained = target.features.difference(start.features).keys()
  lost = start.features.difference(target.features).keys()
  expect listed(reply, "gained", "title").sorted() == gained.sorted()
  expect listed(reply, "lost", "title").sorted() == lost.sorted()

  needed = gained.map(feature => "+{feature}") + lost.map(feature => "-{feature}")
  expect listed(reply, "steps", "instruction").sorted() == needed.sorted()
}

test "every answer is the difference between two sets of features" (versions: Versions) {
  set_time_limit(120s)
  with_server(() => {
    root = signed_in("root")
    ship(root, "first", none, [])
    var released: List<ModelVersion> = [ModelVersion { name: "first", features: Set() }]
    var drafted = List<ModelNote>()
    for number, next in versions {
      parent = released[next.parent_choice % released.size]
      var features = copy parent.features, ids = List<Text>()
      for toggle in next.toggles {
        turns_on = not features.has(toggle.feature.name)
        ids.push(draft_toggle(root, edit drafted, toggle, turns_on))
        if turns_on {
          features.add(toggle.feature.name)
        } else {
          _ = features.swap_remove(toggle.feature.name)
        }
      }

      expect plan_version(root, "v{number}", parent.name, ids).status() == 200
      if next.is_released {
        expect release(root, "v{number}").status() == 201
        released.push(ModelVersion { name: "v{number}", features })
      }
    }

    for start in released {
      for target in released { expect_right_answer(start, target) }
    }
  })
}

// ## Faults

test "whatever fails, a release is whole or absent, and is kept once it's acknowledged" {
  with_server(() => {
    root = signed_in("root")
    ship(root, "1.0", none, [])
    _ = plan_version(root, "2.0", "1.0", [change(root, "search"), change(root, "sync")])
    publisher = root.with_header("idempotency-key", "release-2.0")
    reply = simulate(() => release(publisher, "2.0"))

    is_released = anonymous().get("/releases/2.0").status() == 200
    if reply.end is :status(201) { expect is_released }
    expect root.get("/drafts").int_at("drafts.size") == if is_released { 0 } else { 2 }

    // A manager who got no reply tries again.
    expect release(publisher, "2.0").status() == 201
    answer = anonymous().get("/changes?from=1.0&to=2.0")
    expect listed(answer, "gained", "title") == ["search", "sync"]
  })
}

test "a customer who asks during a release gets all of it or none" {
  with_server(() => {
    root = signed_in("root")
    ship(root, "1.0", none, [])
    _ = plan_version(root, "2.0", "1.0", [change(root, "search"), change(root, "sync")])
    replies = simulate(only: [], () => tasks.map_index(2, i => {
      if i == 0 { release(root, "2.0") } else { anonymous().get("/changes?from=1.0&to=2.0") }
    }))

    expect replies[0].status() == 201
    expect replies[1].status() == 404 or replies[1].int_at("gained.size") == 2
  })
}

// ## Made-up requests

// All teams here are one, so this only adds people and their work. It leaves a release, a plan and
// a draft for the tests to try.
fn set_up_team(name: Str) -> Customer {
  (manager, developer) = (hire("{name}m", "release_manager"), hire("{name}d", "developer"))
  fix = change(developer, "{name} fix")
  parent = listed(anonymous().get("/releases"), "releases", "version").first()
  ship(manager, "{name}1", parent, [backport(developer, "released copy", fix)])
  _ = plan_version(manager, "{name}2", "{name}1", [reversal(developer, "{name} reversal", fix)])
  _ = anonymous().get("/changes?from={name}1&to={name}1")
  Customer {
    people: [manager, developer],
    refused: [
      (developer, "PUT DELETE /plans/*"),
      (developer, "POST /releases"),
      (developer, "POST DELETE /members/*"),
    ],
  }
}

test "each route refuses those whom it isn't for" {
  set_time_limit(5m)
  access_test.run(with_server, set_up_team, [
    :shared("/*"),  // The team shares everything.
    // What's released is public.
    :shared_reply("GET /releases"),
    :shared_reply("GET /releases/:version"),
    :shared_reply("GET /changes"),
  ])
}

test "no sequence of requests breaks a rule" (seed: request_search.Seed) {
  set_time_limit(5m)
  request_search.run(with_server, seed, set_up_team)
}

test "a customer can't tell that a version is planned" {
  two_worlds.run(with_server, worlds => {
    root = signed_in("root")
    fix = change(root, "fix")
    ship(root, "1.0", none, [])
    ship(root, "1.1", "1.0", [backport(root, "copy", fix)])
    _ = worlds.secretly(
      owner: root,
      outsiders: [anonymous()],
      () => plan_version(root, "2.0", "1.0", [fix]),
    )
    worlds.also_get(["/changes?from=1.0&to=1.1", "/changes?from=1.1&to=2.0", "/releases/2.0"])
  })
}
