import json
import tasks
import server/scenarios { TestClient, anonymous, kill, start }
import ./note { Mark, Note, Wording }
import ./scenes {
  backport, change, changes, correct, expect_bad_field, expect_conflict, hire, inheriting, listed,
  plan_version, release, release_reviewed, reversal, ship, signed_in, with_server, with_steps,
}

with scenarios

test "only a release manager publishes, and then the version and its notes are fixed" {
  with_server(() => {
    (mia, ann) = (hire("mia", "release_manager"), hire("ann", "developer"))
    fix = change(ann, "fix")
    expect release(mia, "1.0").status() == 404
    _ = plan_version(mia, "1.0", none, [fix])
    expect release(ann, "1.0").status() == 403
    expect release(mia, "1.0").status() == 201

    expect_conflict(release(mia, "1.0"), "released")
    expect_conflict(plan_version(mia, "1.0", none, []), "released")
    expect plan_version(mia, "1.1", "1.0", [fix]).status() == 400
    expect mia.put("/drafts/{fix}", `{"kind":"change","title":"Reworded"}`).status() == 404
    expect mia.delete("/drafts/{fix}").status() == 404 and mia.delete("/plans/1.0").status() == 404
  })
}

test "every version but the first is released after its parent" {
  with_server(() => {
    mia = hire("mia", "release_manager")
    _ = plan_version(mia, "1.1", "1.0", [])
    expect_conflict(release(mia, "1.1"), "parent_unreleased")
    ship(mia, "1.0", none, [])
    expect release(mia, "1.1").status() == 201

    _ = plan_version(mia, "2.0", none, [])
    expect_conflict(release(mia, "2.0"), "parent_needed")
    _ = plan_version(mia, "2.0", "2.0", [])
    expect_conflict(release(mia, "2.0"), "parent_unreleased")
  })
}

test "a note that doesn't fit its branch stops the release, and nothing is published" {
  with_server(() => {
    mia = hire("mia", "release_manager")
    (fix, other) = (change(mia, "fix"), change(mia, "other"))
    ship(mia, "1.0", none, [])
    ship(mia, "2.0", "1.0", [fix])

    _ = plan_version(mia, "2.1", "2.0", [other, backport(mia, "copy", fix)])
    expect_conflict(release(mia, "2.1"), "already_present", "notes[1]")
    expect mia.get("/drafts/{other}").text_at("planned_for") == "2.1"

    _ = plan_version(mia, "1.1", "1.0", [reversal(mia, "undone", fix)])
    expect_conflict(release(mia, "1.1"), "nothing_to_reverse")
  })
}

test "a fix whose backport has been released can't be deleted" {
  with_server(() => {
    mia = hire("mia", "release_manager")
    fix = change(mia, "fix")
    ship(mia, "1.0", none, [backport(mia, "copy", fix)])
    expect_conflict(mia.delete("/drafts/{fix}"), "referred_to")
  })
}

test "if two managers release a version at once, it's published once" {
  with_server(() => {
    managers = [hire("mia", "release_manager"), hire("max", "release_manager")]
    _ = plan_version(managers[0], "1.0", none, [change(managers[0], "fix")])
    statuses =
      simulate(only: [], () => tasks.map_index(2, i => release(managers[i], "1.0").status()))
    expect statuses.sorted() == [201, 409]
  })
}

// ## Inherited steps

// Releases 1.0, and 3.0 with a fix whose step is "Delete data". Returns the fix's id.
fn ship_csv_fix(manager: TestClient) -> Text {
  fix = with_steps(manager, "change", "Fix CSV", none, ["Delete data"], none)
  ship(manager, "1.0", none, [])
  ship(manager, "3.0", "1.0", [fix])
  fix
}

// Saves a backport again, with both lists of steps left out.
fn save_again(manager: TestClient, id: Str, of: Str) {
  body = json.object().put("kind", "backport").put("of", of).put("title", "copy")
  expect manager.put("/drafts/{id}", body.finish()).status() == 200
}

fn steps_to(version: Str) -> List<Text> { listed(changes("1.0", version), "steps", "instruction") }

test "a step that's been corrected isn't published again, unless the backport sent it" {
  with_server(() => {
    mia = hire("mia", "release_manager")
    fix = ship_csv_fix(mia)
    copied = inheriting(mia, "backport", "copy", fix)
    own = with_steps(mia, "backport", "own", fix, ["Delete data"], none)
    _ = plan_version(mia, "1.2", "1.0", [copied])
    _ = plan_version(mia, "1.3", "1.0", [own])
    expect correct(mia, fix, `"steps":["Keep data"]`).status() == 201
    expect release(mia, "1.3").status() == 201
    expect_conflict(release(mia, "1.2"), "stale_steps", "notes[0]")

    kill()
    start([])
    expect_conflict(release(mia, "1.2"), "stale_steps", "notes[0]")
    save_again(mia, copied, fix)
    expect release(mia, "1.2").status() == 201 and steps_to("1.2") == ["Keep data"]
  })
}

test "a backport that was drafted before its original had steps isn't released without them" {
  with_server(() => {
    mia = hire("mia", "release_manager")
    _ = ship_csv_fix(mia)
    fix = with_steps(mia, "change", "Fix keys", none, none, none)
    copied = inheriting(mia, "backport", "copy", fix)
    _ = plan_version(mia, "1.4", "1.0", [
      with_steps(mia, "change", "Logo", none, none, none),
      copied,
    ])
    _ = mia.put("/drafts/{fix}", `{"kind":"change","title":"Fix keys","steps":["Rotate keys"]}`)
    expect_conflict(release(mia, "1.4"), "stale_steps", "notes[1]")

    ship(mia, "3.1", "3.0", [fix])
    expect_conflict(release(mia, "1.4"), "stale_steps", "notes[1]")
    save_again(mia, copied, fix)
    expect release(mia, "1.4").status() == 201 and steps_to("1.4") == ["Rotate keys"]
  })
}

test "a reversal is stale only in the list that it left out, and only while that differs" {
  with_server(() => {
    mia = hire("mia", "release_manager")
    fix = ship_csv_fix(mia)
    _ = plan_version(mia, "3.2", "3.0", [with_steps(mia, "reversal", "undone", fix, none, [])])
    expect correct(mia, fix, `"steps":["Check data"],"undo_steps":["Restore data"]`).status() == 201
    expect_conflict(release(mia, "3.2"), "stale_steps", "notes[0]")
    expect correct(mia, fix, `"undo_steps":[]`).status() == 201
    expect release(mia, "3.2").status() == 201
  })
}

test "every other refusal comes before stale steps, even a later note's" {
  with_server(() => {
    mia = hire("mia", "release_manager")
    fix = ship_csv_fix(mia)
    copied = inheriting(mia, "backport", "copy", fix)
    expect correct(mia, fix, `"steps":["Keep data"]`).status() == 201
    logo = change(mia, "Logo")
    plans: List<(Text?, Text, Text)> = [
      (none, logo, "parent_needed"),
      ("9.9", logo, "parent_unreleased"),
      ("1.0", backport(mia, "again", fix), "already_present"),
      ("1.0", reversal(mia, "No logo", logo), "nothing_to_reverse"),
      ("1.0", logo, "stale_steps"),
    ]

    for (parent, last, refusal) in plans {
      expect plan_version(mia, "1.2", parent, [copied, last]).status() == 200
      expect_conflict(release(mia, "1.2"), refusal)
    }
  })
}

test "a refusal names the first stale note, and leaves the plan and its drafts as they were" {
  with_server(() => {
    mia = hire("mia", "release_manager")
    fix = ship_csv_fix(mia)
    stale = ["backport", "reversal"].map(kind => inheriting(mia, kind, "a", fix))
    _ = plan_version(mia, "1.2", "1.0", [change(mia, "Logo")] + stale)
    expect correct(mia, fix, `"steps":["Keep data"]`).status() == 201
    paths = ["/drafts", "/plans", "/releases"]
    seen = paths.map(path => mia.get(path).body)
    expect_conflict(release(mia, "1.2"), "stale_steps", "notes[1]")
    expect paths.map(path => mia.get(path).body) == seen
  })
}

test "it's the last save of a note that says which lists it inherits" {
  with_server(() => {
    mia = hire("mia", "release_manager")
    fix = ship_csv_fix(mia)
    copied = backport(mia, "copy", fix)
    _ = plan_version(mia, "1.2", "1.0", [copied])
    save_again(mia, copied, fix)
    expect correct(mia, fix, `"steps":["Keep data"]`).status() == 201
    expect_conflict(release(mia, "1.2"), "stale_steps", "notes[0]")

    fields = json.object().put("kind", "backport").put("of", fix)
    _ = mia.put("/drafts/{copied}", with_list(fields, "steps", "Delete data"))
    expect release(mia, "1.2").status() == 201 and steps_to("1.2") == ["Delete data"]
  })
}

test "a draft whose row doesn't say what it left out is never stale" {
  fix = Note {
    author: "ann",
    mark: Mark { kind: :change, of: none },
    effect: Effect { change: "fix", adds: true },
    wording: Wording { title: "Fix", details: "", steps: ["do"], undo_steps: ["undo"] },
  }

  var state = State {}
  state.drafts.insert("fix", fix)
  state.drafts.insert("copy", Note {
    ..fix,
    mark: Mark { kind: :backport, of: "fix" },
    wording: Wording { ..fix.wording, steps: [], undo_steps: [] },
  })

  state.plans.insert("1.0", Version { parent: none, notes: ["copy"] })
  publish(edit state, "1.0", none, Moment.epoch())
  expect state.published.notes.has("copy")
}

// Where a note's original is when its words change.
type Stage = released | drafted | in_same_plan

// Whether a draft that's saved with this body now gets the steps that `saved` did.
fn saves_alike(author: TestClient, body: Str, saved: scenarios.Reply) -> Bool {
  again = author.post("/drafts", body)
  again.status() == 201
    and ["steps", "undo_steps"].all(list => again.json_at(list) == saved.json_at(list))
}

test "a note is stale just if saving it again would give other steps, or be refused" {
  (kind, stage) = (each("backport", "reversal"), each(Stage.all))
  with_server(() => {
    root = signed_in("root")
    ship(root, "1.0", none, [])
    for sent in ["neither", "steps", "undo_steps"] {
      for gained in ["neither", "steps", "undo_steps"] {
        (parent, version) = ("before-{sent}-{gained}", "{sent}-{gained}")
        fix = with_steps(root, "change", "fix", none, none, none)
        ship(root, parent, "1.0", if stage is :released { [fix] } else { [] })
        body = with_list(json.object().put("kind", kind).put("of", fix), sent, "mine")
        saved = root.post("/drafts", body)

        // The notes ahead of it make it fit.
        var notes: List<Text> = match stage {
          :released => []
          :drafted => [backport(root, "early", fix)]
          :in_same_plan => [fix]
        }

        if kind == "backport" { notes.push(reversal(root, "undone", fix)) }
        expect plan_version(root, version, parent, notes + [saved.text_at("id")]).status() == 200
        if stage is :released {
          fields = json.object().put("note", fix).put("reason", "A slip")
          expect root.post("/corrections", with_list(fields, gained, "new")).status() == 201
        } else {
          fields = json.object().put("kind", "change")
          expect root.put("/drafts/{fix}", with_list(fields, gained, "new")).status() == 200
        }

        if saves_alike(root, body, saved) {
          expect release(root, version).status() == 201
        } else {
          expect_conflict(release(root, version), "stale_steps", "notes[{notes.size}]")
        }
      }
    }
  })
}

// Finishes a body with a new title, and with one step in this list, unless that's "neither".
fn with_list(take fields: json.Writer, list: Str, step: Str) -> Text {
  steps: List<Text> = [step]
  titled = fields.put("title", "Reworded")
  if list == "neither" { titled.finish() } else { titled.put(list, steps).finish() }
}

// ## The plan that was reviewed

test "a manager who sends the plan that they reviewed releases no other" {
  with_server(() => {
    (mia, max) = (hire("mia", "release_manager"), hire("max", "release_manager"))
    ship(mia, "1.0", none, [])
    (a, b, embargoed) = (change(mia, "A"), change(mia, "B"), change(max, "Embargoed"))
    expect plan_version(mia, "6.0", "1.0", [a, b]).status() == 200
    others: List<(Text?, List<Text>)> = [
      ("1.0", [a, b, embargoed]),
      ("1.0", [b, a]),
      ("9.9", [a, b]),
      (none, [a, b]),
      ("1.0", [a]),
      ("1.0", [a, backport(max, "A again", a)]),
    ]

    for (parent, notes) in others {
      replaced = plan_version(max, "6.0", parent, notes)
      expect_conflict(release_reviewed(mia, "6.0", "1.0", [a, b]), "plan_changed")
      expect anonymous().get("/releases/6.0").status() == 404
      expect mia.get("/plans/6.0").body == replaced.body
    }

    expect plan_version(max, "6.0", "1.0", [a, b]).status() == 200
    expect release_reviewed(mia, "6.0", "1.0", [a, b]).status() == 201
    expect_conflict(release_reviewed(mia, "6.0", "1.0", [a, b]), "released")
  })
}

test "bad input, access and a missing plan are refused first, and a null plan checks nothing" {
  with_server(() => {
    (mia, ann) = (hire("mia", "release_manager"), hire("ann", "developer"))
    ship(mia, "1.0", none, [])
    expect release_reviewed(mia, "6.0", "1.0", []).status() == 404
    _ = plan_version(mia, "6.0", "1.0", [])
    expect release_reviewed(ann, "6.0", "2.0", []).status() == 403
    expect_bad_field(release_reviewed(mia, "6.0", "1 0", []), "plan.parent")
    expect mia.post("/releases", `{"version":"6.0","plan":{"parent":"1.0"}}`).status() == 400

    // A draft that was reviewed may have been deleted since.
    expect_conflict(release_reviewed(mia, "6.0", "1.0", ["gone"]), "plan_changed")
    expect_conflict(release_reviewed(mia, "6.0", none, []), "plan_changed")
    expect mia.post("/releases", `{"version":"6.0","plan":null}`).status() == 201
  })
}

test "if a plan is replaced as it's released, just one of those happens" {
  with_server(() => {
    (mia, max) = (signed_in("root"), hire("max", "release_manager"))
    embargoed = change(max, "Embargoed")
    _ = plan_version(mia, "6.0", none, [])
    statuses = simulate(only: [], () => tasks.map_index(2, i => match i {
      0 => release_reviewed(mia, "6.0", none, []).status()
      else => plan_version(max, "6.0", none, [embargoed]).status()
    }))

    expect statuses == [201, 409] or statuses == [409, 200]
    expect not anonymous().get("/releases/6.0").contains("Embargoed")
  })
}
