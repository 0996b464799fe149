import json
import tasks
import server/scenarios { Reply, TestClient, anonymous, kill, start }
import ./scenes {
  CorrectionBody, DraftBody, backport, change, correct, expect_bad_field, expect_conflict, hire,
  listed, plan_version, release, remark, reversal, save_draft, ship, signed_in, told, with_server,
}

with scenarios

// The ids of the released notes below.
data Mistakes { old_fix: Text, dropped_fix: Text, fix: Text, search: Text, old_search: Text }

// 1.0 - 1.1 - 1.2    1.1 fixes CSV, and 1.2 drops that fix.
//   |\- 2.0 - (2.1)  2.0 has the same fix, marked as new, and search. 2.1 is only planned.
//   \-- 1.0.1        1.0.1 has a backport of search.
fn ship_mistakes(mia: TestClient) -> Mistakes {
  old_fix = save_draft(mia, DraftBody {
    title: "Fix CSV (1.x)",
    steps: ["Clear the cache"],
    undo_steps: ["Refill the cache"],
  })

  fix = save_draft(mia, DraftBody { title: "Fix CSV", steps: ["Run migrate 13"] })
  search = save_draft(mia, DraftBody { title: "Serch", steps: ["Delete the data folder"] })

  ship(mia, "1.0", none, [])
  ship(mia, "1.1", "1.0", [old_fix])
  dropped_fix =
    save_draft(mia, DraftBody { kind: "reversal", of: old_fix, title: "Drop the CSV fix" })
  ship(mia, "1.2", "1.1", [dropped_fix])
  ship(mia, "2.0", "1.0", [fix, search])
  old_search = save_draft(mia, DraftBody { kind: "backport", of: search, title: "Search for 1.0" })
  ship(mia, "1.0.1", "1.0", [old_search])
  planned = save_draft(mia, DraftBody { kind: "backport", of: old_fix, title: "Fix CSV again" })
  expect plan_version(mia, "2.1", "2.0", [planned]).status() == 200
  Mistakes { old_fix, dropped_fix, fix, search, old_search }
}

fn related(reply: Reply) -> List<Text> { json.decode<List<Text>>(reply.json_at("related")) }

fn correct_search(mia: TestClient, ids: Mistakes) -> Reply {
  correct(mia, CorrectionBody {
    note: ids.search,
    reason: "Wrong step",
    title: "Search",
    steps: ["Build the index"],
  })
}

test "corrected words reach customers and later drafts, and copies of the old ones stay" {
  with_server(() => {
    mia = hire("mia", "release_manager")
    ids = ship_mistakes(mia)
    reply = correct_search(mia, ids)
    expect reply.status() == 201 and reply.int_at("number") == 1
    expect reply.text_at("note") == ids.search and reply.text_at("version") == "2.0"
    expect reply.text_at("reason") == "Wrong step" and reply.is_time_near("corrected_at", 0s)
    expect reply.json_at("before")
      == `{"kind":"change","title":"Serch","details":"","steps":["Delete the data folder"],"undo_steps":[]}`
    expect reply.json_at("after")
      == `{"kind":"change","title":"Search","details":"","steps":["Build the index"],"undo_steps":[]}`
    expect related(reply) == [ids.old_search]

    expect told("1.0", "2.0") == [
      "gain 2.0 Fix CSV",
      "gain 2.0 Search",
      "apply 2.0 Run migrate 13",
      "apply 2.0 Build the index",
    ]
    shown = anonymous().get("/releases/2.0")
    expect listed(shown, "notes", "id") == [ids.fix, ids.search]
    expect shown.text_at("notes.1.title") == "Search"
      and shown.json_at("notes.1.steps") == `["Build the index"]`
    expect told("1.0", "1.0.1")
      == ["gain 1.0.1 Search for 1.0", "apply 1.0.1 Delete the data folder"]
    later = save_draft(mia, DraftBody { kind: "backport", of: ids.search, title: "Search for 1.1" })
    expect mia.get("/drafts/{later}").json_at("steps") == `["Build the index"]`
  })
}

test "a note is corrected again and again, and keeps what's left out" {
  with_server(() => {
    mia = hire("mia", "release_manager")
    fix = change(mia, "fix")
    ship(mia, "1.0", none, [fix])
    for (body, wording) in [
      (
        CorrectionBody { note: fix, details: "More" },
        `"details":"More","steps":["do fix"],"undo_steps":["undo fix"]`,
      ),
      (
        CorrectionBody { note: fix, steps: [] },
        `"details":"More","steps":[],"undo_steps":["undo fix"]`,
      ),
      (
        CorrectionBody { note: fix, undo_steps: ["a"] },
        `"details":"More","steps":[],"undo_steps":["a"]`,
      ),
    ] {
      expect correct(mia, body).json_at("after")
        == "\{\"kind\":\"change\",\"title\":\"fix\",{wording}}"
    }

    expect_conflict(correct(mia, CorrectionBody { note: fix, title: "fix" }), "unchanged")

    // A field that's null counts as left out.
    with_nulls = json.object()
      .put("note", fix)
      .put("reason", "A slip")
      .raw("title", "null")
      .raw("undo_steps", "null")
    expect_conflict(mia.post("/corrections", with_nulls.finish()), "unchanged")
    expect mia.post("/corrections", with_nulls.put("details", "").finish()).json_at("after")
      == `{"kind":"change","title":"fix","details":"","steps":[],"undo_steps":["a"]}`
  })
}

test "only a release manager corrects a note, and has to say why" {
  with_server(() => {
    (mia, ann) = (hire("mia", "release_manager"), hire("ann", "developer"))
    fix = change(ann, "fix")
    ship(mia, "1.0", none, [fix])
    expect correct(ann, CorrectionBody { note: fix, title: "Fix" }).status() == 403
    expect correct(anonymous(), CorrectionBody { note: fix, title: "Fix" }).status() == 401
    for reason in [some("a".repeat(201)), " ", none] {
      expect_bad_field(correct(mia, CorrectionBody { note: fix, reason, title: "Fix" }), "reason")
    }

    expect correct(mia, CorrectionBody { note: fix, title: "Fix" }).int_at("number") == 1
  })
}

test "a correction is of a released note, and has a draft's limits" {
  with_server(() => {
    mia = hire("mia", "release_manager")
    (fix, draft) = (change(mia, "fix"), change(mia, "draft"))
    ship(mia, "1.0", none, [fix])
    for id in [draft, "nothing"] {
      expect_bad_field(correct(mia, CorrectionBody { note: id, title: "a" }), "note")
    }

    too_long = "a".repeat(8_001)
    for (body, field) in [
      (CorrectionBody { note: fix, title: " " }, "title"),
      (CorrectionBody { note: fix, details: too_long }, "details"),
      (CorrectionBody { note: fix, steps: [""] }, "steps[0]"),
      (CorrectionBody { note: fix, undo_steps: [too_long] }, "undo_steps"),
    ] {
      expect_bad_field(correct(mia, body), field)
    }
  })
}

test "a corrected mark has a kind, and is of a released note unless it's a change" {
  with_server(() => {
    mia = hire("mia", "release_manager")
    (fix, other, draft) = (change(mia, "fix"), change(mia, "other"), change(mia, "draft"))
    ship(mia, "1.0", none, [fix, other])
    expect_bad_field(correct(mia, CorrectionBody { note: fix, kind: "backport" }), "of")
    expect_bad_field(correct(mia, CorrectionBody { note: fix, of: other }), "kind")
    expect_bad_field(remark(mia, fix, "copy", other), "kind")
    expect_bad_field(remark(mia, fix, "change", other), "of")
    for of in [draft, "nothing"] { expect_bad_field(remark(mia, fix, "backport", of), "of") }
  })
}

test "anyone reads the record, newest first and in pages" {
  with_server(() => {
    mia = hire("mia", "release_manager")
    fix = change(mia, "0")
    ship(mia, "1.0", none, [fix])
    expect anonymous().get("/corrections").body == `{"corrections":[]}`
    replies = List.filled_by(12, i => correct(mia, CorrectionBody { note: fix, title: "{i + 1}" }))

    first = anonymous().get("/corrections?limit=4")
    expect listed(first, "corrections", "before.title") == ["11", "10", "9", "8"]
    expect first.json_at("corrections.0") == replies[11].body.replace(`,"related":[]`, "")
    rest = anonymous().get("/corrections?cursor={first.text_at("next")}")
    expect numbers(rest) == [8, 7, 6, 5, 4, 3, 2, 1] and not rest.contains("next")
  })
}

fn numbers(page: Reply) -> List<Int> {
  List.filled_by(page.int_at("corrections.size"), i => page.int_at("corrections.{i}.number"))
}

// Releases 2.0.1 with a backport of a draft, and corrects its title. Returns the draft's id, and
// the reply to the correction.
fn correct_early_backport(mia: TestClient) -> (Text, Reply) {
  upload = change(mia, "Fix upload")
  early = backport(mia, "Fix uplod early", upload)
  ship(mia, "2.0.1", "2.0", [early])
  (upload, correct(mia, CorrectionBody { note: early, title: "Fix upload early" }))
}

test "the record names what a note is of only once that's released" {
  with_server(() => {
    mia = hire("mia", "release_manager")
    ship(mia, "2.0", none, [])
    (upload, reply) = correct_early_backport(mia)
    expect reply.text_at("before.kind") == "backport" and reply.text_at("after.kind") == "backport"
    for shown in [reply, anonymous().get("/corrections")] {
      expect shown.contains("Fix upload early")
      expect not shown.body.contains(`"of"`) and not shown.contains(upload)
    }

    ship(mia, "3.0", "2.0", [upload])
    record = anonymous().get("/corrections")
    expect record.text_at("corrections.0.before.of") == upload
      and record.text_at("corrections.0.after.of") == upload
  })
}

test "two changes become one, and a plan that no longer fits is refused only at its release" {
  with_server(() => {
    mia = hire("mia", "release_manager")
    ids = ship_mistakes(mia)
    _ = correct_search(mia, ids)
    expect told("1.1", "2.0")[..3]
      == ["gain 2.0 Fix CSV", "gain 2.0 Search", "lose 1.1 Fix CSV (1.x)"]
    expect told("2.0", "1.2") == ["lose 2.0 Fix CSV", "lose 2.0 Search"]

    expect related(remark(mia, ids.old_fix, "backport", ids.fix)) == [ids.dropped_fix, ids.fix]
    expect told("1.1", "2.0") == ["gain 2.0 Search", "apply 2.0 Build the index"]
    expect told("2.0", "1.2") == [
      "lose 2.0 Fix CSV",
      "lose 2.0 Search",
      "removal 1.2 Drop the CSV fix",
      "apply 1.2 Refill the cache",
    ]
    expect anonymous().get("/releases/1.1").text_at("notes.0.kind") == "backport"
    expect_conflict(release(mia, "2.1"), "already_present")
  })
}

test "one change becomes two and then one again, and no step changes" {
  with_server(() => {
    mia = hire("mia", "release_manager")
    ids = ship_mistakes(mia)
    _ = correct_search(mia, ids)
    as_backport = told("1.0.1", "2.0")
    expect as_backport == ["gain 2.0 Fix CSV", "apply 2.0 Run migrate 13"]

    expect related(correct(mia, CorrectionBody { note: ids.old_search, kind: "change" })).is_empty()
    expect told("1.0.1", "2.0") == [
      "gain 2.0 Fix CSV",
      "gain 2.0 Search",
      "lose 1.0.1 Search for 1.0",
      "apply 2.0 Run migrate 13",
      "apply 2.0 Build the index",
    ]

    restored = remark(mia, ids.old_search, "backport", ids.search)
    expect restored.json_at("after.steps") == `["Delete the data folder"]`
    expect told("1.0.1", "2.0") == as_backport
  })
}

// Makes the four corrections of the tests above.
fn correct_mistakes(mia: TestClient, ids: Mistakes) {
  expect correct_search(mia, ids).status() == 201
  expect remark(mia, ids.old_fix, "backport", ids.fix).status() == 201
  expect correct(mia, CorrectionBody { note: ids.old_search, kind: "change" }).status() == 201
  expect remark(mia, ids.old_search, "backport", ids.search).status() == 201
}

// The record, and every release and answer.
fn all_that_customers_see() -> List<Text> {
  versions = listed(anonymous().get("/releases"), "releases", "version")
  var paths: List<Text> = ["/corrections"]
  for from in versions {
    paths.push("/releases/{from}")
    for to in versions { paths.push("/changes?from={from}&to={to}") }
  }

  paths.map(path => anonymous().get(path).body)
}

test "a correction that's refused changes nothing" {
  with_server(() => {
    mia = hire("mia", "release_manager")
    ids = ship_mistakes(mia)
    correct_mistakes(mia, ids)
    seen = all_that_customers_see()

    expect_conflict(correct_search(mia, ids), "unchanged")
    for of in [ids.old_fix, ids.dropped_fix, ids.fix] {
      expect_conflict(remark(mia, ids.fix, "backport", of), "circular")
    }

    twice = correct(mia, CorrectionBody {
      note: ids.search,
      kind: "backport",
      of: ids.fix,
      title: "Find",
    })

    expect_conflict(twice, "already_present")
    expect twice.text_at("message")
      == "version 2.0 would add a change that its history has, in note {ids.search}"

    absent = remark(mia, ids.dropped_fix, "reversal", ids.search)
    expect_conflict(absent, "nothing_to_reverse")
    expect absent.text_at("message")
      == "version 1.2 would reverse a change that its history lacks, in note {ids.dropped_fix}"
    expect all_that_customers_see() == seen
  })
}

test "the record has each mark before and after, and outlasts a restart along with the answers" {
  with_server(() => {
    mia = hire("mia", "release_manager")
    ids = ship_mistakes(mia)
    correct_mistakes(mia, ids)
    _ = correct_early_backport(mia)

    first = anonymous().get("/corrections?limit=3")
    rest = anonymous().get("/corrections?limit=3&cursor={first.text_at("next")}")
    expect numbers(first) == [5, 4, 3] and numbers(rest) == [2, 1]
    expect rest.text_at("corrections.0.before.kind") == "change"
    expect rest.text_at("corrections.0.after.kind") == "backport"
      and rest.text_at("corrections.0.after.of") == ids.fix

    seen = all_that_customers_see()
    kill()
    start([])
    expect all_that_customers_see() == seen
  })
}

test "a released note follows through a draft, which can close a circle too" {
  with_server(() => {
    mia = hire("mia", "release_manager")
    (fix, other) = (change(mia, "fix"), change(mia, "other"))
    copied = backport(mia, "copy", backport(mia, "draft", fix))
    ship(mia, "1.0", none, [])
    for (version, id) in [("1.1", copied), ("2.0", fix), ("3.0", other)] {
      ship(mia, version, "1.0", [id])
    }

    expect_conflict(remark(mia, fix, "backport", copied), "circular")
    expect related(remark(mia, fix, "backport", other)) == [copied, other]
    expect told("1.1", "3.0").is_empty()
  })
}

test "a note that didn't follow can be the one that no longer fits, whatever its version's name" {
  name = each("2.1", "2.1+build", "9".repeat(100))
  with_server(() => {
    mia = hire("mia", "release_manager")
    fix = change(mia, "fix")
    copied = backport(mia, "copy", fix)
    ship(mia, "1.0", none, [])
    ship(mia, "1.1", "1.0", [fix])
    ship(mia, "2.0", "1.0", [copied])
    ship(mia, name, "2.0", [reversal(mia, "no fix", fix)])
    refused = correct(mia, CorrectionBody { note: copied, kind: "change" })
    expect_conflict(refused, "nothing_to_reverse")
    expect refused.text_at("message").contains(name)
  })
}

test "whatever fails, a correction and its record are whole or absent, and kept once acknowledged" {
  with_server(() => {
    mia = signed_in("root")
    ids = ship_mistakes(mia)
    as_published = told("2.0", "1.2")
    corrector = mia.with_header("idempotency-key", "one-fix")
    reply = simulate(() => remark(corrector, ids.old_fix, "backport", ids.fix))

    is_recorded = numbers(anonymous().get("/corrections")) == [1]
    if reply.end is :status(201) { expect is_recorded }
    expect anonymous().get("/releases/1.1").text_at("notes.0.kind")
      == if is_recorded { "backport" } else { "change" }
    removal: List<Text> = ["removal 1.2 Drop the CSV fix", "apply 1.2 Refill the cache"]
    expect told("2.0", "1.2") == if is_recorded { as_published + removal } else { as_published }

    // A manager who got no reply tries again.
    expect remark(corrector, ids.old_fix, "backport", ids.fix).int_at("number") == 1
    expect_conflict(release(mia, "2.1"), "already_present")
  })
}

// Releases the same fix in 1.1 and in 2.0, marked as new in both. A race is tried in more orders
// after a short scene.
fn ship_fix_twice(manager: TestClient) -> (Text, Text) {
  (old_fix, fix) = (change(manager, "old fix"), change(manager, "fix"))
  ship(manager, "1.0", none, [])
  ship(manager, "1.1", "1.0", [old_fix])
  ship(manager, "2.0", "1.0", [fix])
  (old_fix, fix)
}

test "if two managers mark two notes as each other's backports at once, one is refused" {
  with_server(() => {
    (mia, max) = (signed_in("root"), hire("max", "release_manager"))
    (old_fix, fix) = ship_fix_twice(mia)
    replies = simulate(only: [], () => tasks.map_index(2, i => {
      if i == 0 {
        remark(mia, old_fix, "backport", fix)
      } else {
        remark(max, fix, "backport", old_fix)
      }
    }))

    expect replies.count(reply => reply.status() == 201) == 1
    expect replies.count(reply => reply.contains("circular")) == 1
  })
}

test "of a correction and a release that clash, just one happens, and a customer sees all or none" {
  with_server(() => {
    mia = signed_in("root")
    (old_fix, fix) = ship_fix_twice(mia)
    expect plan_version(mia, "2.1", "2.0", [backport(mia, "copy", old_fix)]).status() == 200
    path = "/changes?from=1.1&to=2.0"
    earlier = anonymous().get(path).body
    replies = simulate(only: [], () => tasks.map_index(3, i => match i {
      0 => remark(mia, old_fix, "backport", fix)
      1 => release(mia, "2.1")
      else => anonymous().get(path)
    }))

    expect replies[..2].map(reply => reply.status()).sorted() == [201, 409]
    expect replies[2].body == earlier or replies[2].body == anonymous().get(path).body
  })
}
