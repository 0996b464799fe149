import json
import tasks
import server/scenarios { TestClient, anonymous, kill, start }
import ./note { Mark, Note, Wording }
import ./scenes {
  CorrectionBody, DraftBody, at_most_one_list, backport, change, changes, correct, expect_bad_field,
  expect_conflict, hire, listed, plan_version, post_draft, put_draft, release, release_reviewed,
  reversal, save_draft, ship, signed_in, with_server,
}

with scenarios

test "only a release manager publishes, and a release can't be edited as a plan or a draft" {
  with_server(() => {
    (mia, ann) = (hire("mia", "release_manager"), hire("ann", "developer"))
    fix = change(ann, "fix")
    expect release(mia, "1.0").status() == 404
    _ = plan_version(mia, "1.0", none, [fix])
    expect release(ann, "1.0").status() == 403
    expect release(mia, "1.0").status() == 201

    expect_conflict(release(mia, "1.0"), "released")
    expect_conflict(plan_version(mia, "1.0", none, []), "released")
    expect plan_version(mia, "1.1", "1.0", [fix]).status() == 400
    expect put_draft(mia, fix, DraftBody { title: "Reworded" }).status() == 404
    expect mia.delete("/drafts/{fix}").status() == 404 and mia.delete("/plans/1.0").status() == 404
  })
}

test "every version but the first is released after its parent" {
  with_server(() => {
    mia = hire("mia", "release_manager")
    _ = plan_version(mia, "1.1", "1.0", [])
    expect_conflict(release(mia, "1.1"), "parent_unreleased")
    ship(mia, "1.0", none, [])
    expect release(mia, "1.1").status() == 201

    _ = plan_version(mia, "2.0", none, [])
    expect_conflict(release(mia, "2.0"), "parent_needed")
    _ = plan_version(mia, "2.0", "2.0", [])
    expect_conflict(release(mia, "2.0"), "parent_unreleased")
  })
}

test "a note that doesn't fit its branch stops the release, and nothing is published" {
  with_server(() => {
    mia = hire("mia", "release_manager")
    (fix, other) = (change(mia, "fix"), change(mia, "other"))
    ship(mia, "1.0", none, [])
    ship(mia, "2.0", "1.0", [fix])

    _ = plan_version(mia, "2.1", "2.0", [other, backport(mia, "copy", fix)])
    expect_conflict(release(mia, "2.1"), "already_present", "notes[1]")
    expect mia.get("/drafts/{other}").text_at("planned_for") == "2.1"

    _ = plan_version(mia, "1.1", "1.0", [reversal(mia, "undone", fix)])
    expect_conflict(release(mia, "1.1"), "nothing_to_reverse")
  })
}

test "a fix whose backport has been released can't be deleted" {
  with_server(() => {
    mia = hire("mia", "release_manager")
    fix = change(mia, "fix")
    ship(mia, "1.0", none, [backport(mia, "copy", fix)])
    expect_conflict(mia.delete("/drafts/{fix}"), "referred_to")
  })
}

test "if two managers release a version at once, it's published once" {
  with_server(() => {
    managers = [hire("mia", "release_manager"), hire("max", "release_manager")]
    _ = plan_version(managers[0], "1.0", none, [change(managers[0], "fix")])
    statuses =
      simulate(only: [], () => tasks.map_index(2, i => release(managers[i], "1.0").status()))
    expect statuses.sorted() == [201, 409]
  })
}

// ## Inherited steps

// Releases 1.0, and 3.0 with a fix whose step is "Delete data". Returns the fix's id.
fn ship_csv_fix(manager: TestClient) -> Text {
  fix = save_draft(manager, DraftBody { title: "Fix CSV", steps: ["Delete data"] })
  ship(manager, "1.0", none, [])
  ship(manager, "3.0", "1.0", [fix])
  fix
}

// Saves a backport again, with both lists of steps left out.
fn save_again(manager: TestClient, id: Str, of: Str) {
  body = DraftBody { kind: "backport", of, title: "copy" }
  expect put_draft(manager, id, body).status() == 200
}

fn steps_to(version: Str) -> List<Text> { listed(changes("1.0", version), "steps", "instruction") }

test "a step that's been corrected isn't published again, unless the backport sent it" {
  with_server(() => {
    mia = hire("mia", "release_manager")
    fix = ship_csv_fix(mia)
    copied = save_draft(mia, DraftBody { kind: "backport", of: fix, title: "copy" })
    own = save_draft(mia, DraftBody {
      kind: "backport",
      of: fix,
      title: "own",
      steps: ["Delete data"],
    })

    _ = plan_version(mia, "1.2", "1.0", [copied])
    _ = plan_version(mia, "1.3", "1.0", [own])
    expect correct(mia, CorrectionBody { note: fix, steps: ["Keep data"] }).status() == 201
    expect release(mia, "1.3").status() == 201
    expect_conflict(release(mia, "1.2"), "stale_steps", "notes[0]")

    kill()
    start([])
    expect_conflict(release(mia, "1.2"), "stale_steps", "notes[0]")
    save_again(mia, copied, fix)
    expect release(mia, "1.2").status() == 201 and steps_to("1.2") == ["Keep data"]
  })
}

test "a backport that was drafted before its original had steps isn't released without them" {
  with_server(() => {
    mia = hire("mia", "release_manager")
    _ = ship_csv_fix(mia)
    fix = save_draft(mia, DraftBody { title: "Fix keys" })
    copied = save_draft(mia, DraftBody { kind: "backport", of: fix, title: "copy" })
    _ = plan_version(mia, "1.4", "1.0", [save_draft(mia, DraftBody { title: "Logo" }), copied])
    _ = put_draft(mia, fix, DraftBody { title: "Fix keys", steps: ["Rotate keys"] })
    expect_conflict(release(mia, "1.4"), "stale_steps", "notes[1]")

    ship(mia, "3.1", "3.0", [fix])
    expect_conflict(release(mia, "1.4"), "stale_steps", "notes[1]")
    save_again(mia, copied, fix)
    expect release(mia, "1.4").status() == 201 and steps_to("1.4") == ["Rotate keys"]
  })
}

test "a reversal is stale only in the list that it left out, and only while that differs" {
  with_server(() => {
    mia = hire("mia", "release_manager")
    fix = ship_csv_fix(mia)
    undone =
      save_draft(mia, DraftBody { kind: "reversal", of: fix, title: "undone", undo_steps: [] })
    _ = plan_version(mia, "3.2", "3.0", [undone])
    both = CorrectionBody { note: fix, steps: ["Check data"], undo_steps: ["Restore data"] }
    expect correct(mia, both).status() == 201
    expect_conflict(release(mia, "3.2"), "stale_steps", "notes[0]")
    expect correct(mia, CorrectionBody { note: fix, undo_steps: [] }).status() == 201
    expect release(mia, "3.2").status() == 201
  })
}

test "every other refusal comes before stale steps, even a later note's" {
  with_server(() => {
    mia = hire("mia", "release_manager")
    fix = ship_csv_fix(mia)
    copied = save_draft(mia, DraftBody { kind: "backport", of: fix, title: "copy" })
    expect correct(mia, CorrectionBody { note: fix, steps: ["Keep data"] }).status() == 201
    logo = change(mia, "Logo")
    plans: List<(Text?, Text, Text)> = [
      (none, logo, "parent_needed"),
      ("9.9", logo, "parent_unreleased"),
      ("1.0", backport(mia, "again", fix), "already_present"),
      ("1.0", reversal(mia, "No logo", logo), "nothing_to_reverse"),
      ("1.0", logo, "stale_steps"),
    ]

    for (parent, last, refusal) in plans {
      expect plan_version(mia, "1.2", parent, [copied, last]).status() == 200
      expect_conflict(release(mia, "1.2"), refusal)
    }
  })
}

test "a refusal names the first stale note, and leaves the plan and its drafts as they were" {
  with_server(() => {
    mia = hire("mia", "release_manager")
    fix = ship_csv_fix(mia)
    stale =
      ["backport", "reversal"].map(kind => save_draft(mia, DraftBody { kind, of: fix, title: "a" }))
    _ = plan_version(mia, "1.2", "1.0", [change(mia, "Logo")] + stale)
    expect correct(mia, CorrectionBody { note: fix, steps: ["Keep data"] }).status() == 201
    paths = ["/drafts", "/plans", "/releases"]
    seen = paths.map(path => mia.get(path).body)
    expect_conflict(release(mia, "1.2"), "stale_steps", "notes[1]")
    expect paths.map(path => mia.get(path).body) == seen
  })
}

test "it's the last save of a note that says which lists it inherits" {
  with_server(() => {
    mia = hire("mia", "release_manager")
    fix = ship_csv_fix(mia)
    copied = backport(mia, "copy", fix)
    _ = plan_version(mia, "1.2", "1.0", [copied])
    save_again(mia, copied, fix)
    expect correct(mia, CorrectionBody { note: fix, steps: ["Keep data"] }).status() == 201
    expect_conflict(release(mia, "1.2"), "stale_steps", "notes[0]")

    own = DraftBody { kind: "backport", of: fix, title: "Reworded", steps: ["Delete data"] }
    _ = put_draft(mia, copied, own)
    expect release(mia, "1.2").status() == 201 and steps_to("1.2") == ["Delete data"]
  })
}

test "a list that's null is inherited, and goes stale, like one that's left out" {
  with_server(() => {
    mia = hire("mia", "release_manager")
    fix = ship_csv_fix(mia)
    fields = json.object().put("kind", "backport").put("of", fix).put("title", "copy")
    saved = mia.post("/drafts", fields.raw("steps", "null").raw("undo_steps", "null").finish())
    expect saved.json_at("steps") == `["Delete data"]`
    _ = plan_version(mia, "1.2", "1.0", [saved.text_at("id")])
    expect correct(mia, CorrectionBody { note: fix, undo_steps: ["Restore data"] }).status() == 201
    expect_conflict(release(mia, "1.2"), "stale_steps", "notes[0]")
  })
}

test "a draft whose row doesn't say what it left out is never stale" {
  fix = Note {
    author: "ann",
    mark: Mark { kind: :change, of: none },
    effect: Effect { change: "fix", adds: true },
    wording: Wording { title: "Fix", details: "", steps: ["do"], undo_steps: ["undo"] },
  }

  var state = State {}
  state.drafts.insert("fix", fix)
  state.drafts.insert("copy", Note {
    ..fix,
    mark: Mark { kind: :backport, of: "fix" },
    wording: Wording { ..fix.wording, steps: [], undo_steps: [] },
  })

  state.plans.insert("1.0", Version { parent: none, notes: ["copy"] })
  publish(edit state, "1.0", none, Moment.epoch())
  expect state.published.notes.has("copy")
}

// Where a note's original is when its words change.
type Stage = released | drafted | in_same_plan

// Whether a draft that's saved with this body now gets the steps that `saved` did.
fn saves_alike(author: TestClient, body: DraftBody, saved: scenarios.Reply) -> Bool {
  again = post_draft(author, body)
  again.status() == 201
    and ["steps", "undo_steps"].all(list => again.json_at(list) == saved.json_at(list))
}

test "a note is stale just if saving it again would give other steps, or be refused" {
  (kind, stage) = (each("backport", "reversal"), each(Stage.all))
  with_server(() => {
    root = signed_in("root")
    ship(root, "1.0", none, [])
    for i, sent in at_most_one_list(["mine"]) {
      for j, (steps, undo_steps) in at_most_one_list(["new"]) {
        (parent, version) = ("before-{i}-{j}", "{i}-{j}")
        fix = save_draft(root, DraftBody { title: "fix" })
        ship(root, parent, "1.0", if stage is :released { [fix] } else { [] })
        body = DraftBody { kind, of: fix, title: "a", steps: sent.0, undo_steps: sent.1 }
        saved = post_draft(root, body)

        // The notes ahead of it make it fit.
        var notes: List<Text> = match stage {
          :released => []
          :drafted => [backport(root, "early", fix)]
          :in_same_plan => [fix]
        }

        if kind == "backport" { notes.push(reversal(root, "undone", fix)) }
        expect plan_version(root, version, parent, notes + [saved.text_at("id")]).status() == 200
        if stage is :released {
          correction = CorrectionBody { note: fix, title: "Reworded", steps, undo_steps }
          expect correct(root, correction).status() == 201
        } else {
          rewritten = DraftBody { title: "Reworded", steps, undo_steps }
          expect put_draft(root, fix, rewritten).status() == 200
        }

        if saves_alike(root, body, saved) {
          expect release(root, version).status() == 201
        } else {
          expect_conflict(release(root, version), "stale_steps", "notes[{notes.size}]")
        }
      }
    }
  })
}

// ## The plan that was reviewed

test "a manager who sends the plan that they reviewed releases no other" {
  with_server(() => {
    (mia, max) = (hire("mia", "release_manager"), hire("max", "release_manager"))
    ship(mia, "1.0", none, [])
    (a, b, embargoed) = (change(mia, "A"), change(mia, "B"), change(max, "Embargoed"))
    expect plan_version(mia, "6.0", "1.0", [a, b]).status() == 200
    others: List<(Text?, List<Text>)> = [
      ("1.0", [a, b, embargoed]),
      ("1.0", [b, a]),
      ("9.9", [a, b]),
      (none, [a, b]),
      ("1.0", [a]),
      ("1.0", [a, backport(max, "A again", a)]),
    ]

    for (parent, notes) in others {
      replaced = plan_version(max, "6.0", parent, notes)
      expect_conflict(release_reviewed(mia, "6.0", "1.0", [a, b]), "plan_changed")
      expect anonymous().get("/releases/6.0").status() == 404
      expect mia.get("/plans/6.0").body == replaced.body
    }

    expect plan_version(max, "6.0", "1.0", [a, b]).status() == 200
    expect release_reviewed(mia, "6.0", "1.0", [a, b]).status() == 201
    expect_conflict(release_reviewed(mia, "6.0", "1.0", [a, b]), "released")
  })
}

test "bad input, access and a missing plan are refused first, and a null plan checks nothing" {
  with_server(() => {
    (mia, ann) = (hire("mia", "release_manager"), hire("ann", "developer"))
    ship(mia, "1.0", none, [])
    expect release_reviewed(mia, "6.0", "1.0", []).status() == 404
    _ = plan_version(mia, "6.0", "1.0", [])
    expect release_reviewed(ann, "6.0", "2.0", []).status() == 403
    expect_bad_field(release_reviewed(mia, "6.0", "1 0", []), "plan.parent")
    expect mia.post("/releases", `{"version":"6.0","plan":{"parent":"1.0"}}`).status() == 400

    // A draft that was reviewed may have been deleted since.
    expect_conflict(release_reviewed(mia, "6.0", "1.0", ["gone"]), "plan_changed")
    expect_conflict(release_reviewed(mia, "6.0", none, []), "plan_changed")
    expect mia.post("/releases", `{"version":"6.0","plan":null}`).status() == 201
  })
}

test "if a plan is replaced as it's released, just one of those happens" {
  with_server(() => {
    (mia, max) = (signed_in("root"), hire("max", "release_manager"))
    embargoed = change(max, "Embargoed")
    _ = plan_version(mia, "6.0", none, [])
    statuses = simulate(only: [], () => tasks.map_index(2, i => match i {
      0 => release_reviewed(mia, "6.0", none, []).status()
      else => plan_version(max, "6.0", none, [embargoed]).status()
    }))

    expect statuses == [201, 409] or statuses == [409, 200]
    expect not anonymous().get("/releases/6.0").contains("Embargoed")
  })
}
