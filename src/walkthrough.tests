// One team's story on one server. Each part starts from what the parts before it left.
import server/scenarios { Reply, TestClient, anonymous }
import ./scenes {
  CorrectionBody, DraftBody, add_member, changes, correct, expect_bad_field, expect_conflict,
  listed, plan_version, post_draft, put_draft, release, release_reviewed, remark, save_draft, ship,
  signed_in, told, with_server,
}

with scenarios

test "a team drafts, plans, releases and corrects, and customers follow along" {
  with_server(() => {
    root = signed_in("root")
    mia_id = add_member(root, "mia", "release_manager").text_at("id")
    mia = signed_in("mia")
    expect add_member(mia, "dev", "developer").status() == 201
    dev = signed_in("dev")
    ship(mia, "1.0", none, [])

    fix = a_copy_of_a_copy_keeps_its_step(mia)
    a_reviewed_plan_leaves_out_words(root, mia, dev)
    a_deleted_plan_frees_its_draft(mia, dev)
    a_removed_members_work_stays(root, mia, mia_id)
    old_cache = a_correction_makes_a_plan_fit(root)
    expect listed(anonymous().get("/corrections"), "corrections", "note") == [old_cache, fix]
    a_plus_has_to_be_escaped(root)
    a_draft_has_limits(dev)
    a_page_has_limits(dev)
  })
}

// Returns the id of the fix.
fn a_copy_of_a_copy_keeps_its_step(mia: TestClient) -> Text {
  fix = save_draft(mia, DraftBody { title: "Fix", steps: ["Old step"] })
  ship(mia, "2.0", "1.0", [fix])
  copied = save_draft(mia, DraftBody { kind: "backport", of: fix, title: "Copy" })
  ship(mia, "1.1", "1.0", [copied])
  second = save_draft(mia, DraftBody { kind: "backport", of: copied, title: "Second copy" })
  expect plan_version(mia, "1.0.1", "1.0", [second]).status() == 200
  expect correct(mia, CorrectionBody { note: fix, steps: ["New step"] }).status() == 201
  expect release(mia, "1.0.1").status() == 201

  expect told("1.0", "1.0.1") == ["gain 1.0.1 Second copy", "apply 1.0.1 Old step"]
  expect told("1.0.1", "2.0").is_empty()
  fix
}

fn a_reviewed_plan_leaves_out_words(root: TestClient, mia: TestClient, dev: TestClient) {
  logo = save_draft(dev, DraftBody { title: "Logo" })
  expect plan_version(mia, "2.1", "2.0", [logo]).status() == 200
  expect put_draft(root, logo, DraftBody { title: "New logo" }).status() == 200
  expect release_reviewed(mia, "2.1", "2.0", [logo]).status() == 201
  expect listed(changes("2.0", "2.1"), "gained", "title") == ["New logo"]
}

fn a_deleted_plan_frees_its_draft(mia: TestClient, dev: TestClient) {
  export = save_draft(dev, DraftBody { title: "Export" })
  expect plan_version(mia, "3.0", "2.1", [export]).status() == 200
  expect_conflict(plan_version(mia, "3.1", "2.1", [export]), "planned", "notes[0]")

  expect mia.delete("/plans/3.0").status() == 204
  freed = dev.get("/drafts/{export}")
  expect freed.status() == 200 and not freed.contains("planned_for")
  expect put_draft(dev, export, DraftBody { title: "CSV export" }).status() == 200
  expect plan_version(mia, "3.1", "2.1", [export]).status() == 200
}

fn a_removed_members_work_stays(root: TestClient, mia: TestClient, mia_id: Str) {
  left_behind = save_draft(mia, DraftBody { title: "Import" })
  expect root.delete("/members/{mia_id}").status() == 204
  expect mia.get("/drafts").status() == 401

  shown = signed_in("dev").get("/drafts/{left_behind}")
  expect shown.text_at("title") == "Import" and shown.text_at("author") == mia_id
  expect release(root, "3.1").status() == 201
  expect listed(changes("2.0", "3.1"), "gained", "title") == ["New logo", "CSV export"]
}

// Returns the id of the note that's corrected.
fn a_correction_makes_a_plan_fit(root: TestClient) -> Text {
  cache = save_draft(root, DraftBody { title: "Cache" })
  old_cache = save_draft(root, DraftBody { title: "Cache for 1.x" })
  ship(root, "4.0", "1.0", [cache])
  ship(root, "1.2", "1.0", [old_cache])
  no_cache = save_draft(root, DraftBody { kind: "reversal", of: old_cache, title: "No cache" })
  expect plan_version(root, "4.1", "4.0", [no_cache]).status() == 200
  expect_conflict(release(root, "4.1"), "nothing_to_reverse", "notes[0]")

  expect remark(root, old_cache, "backport", cache).status() == 201
  expect release(root, "4.1").status() == 201
  expect told("4.0", "4.1") == ["lose 4.0 Cache", "removal 4.1 No cache"]
  old_cache
}

fn a_plus_has_to_be_escaped(root: TestClient) {
  ship(root, "4.1+b", "4.1", [])
  expect changes("4.0", "4.1%2Bb").status() == 200
  bare = changes("4.0", "4.1+b")
  expect bare.status() == 404 and bare.text_at("field") == "to"
}

// A title's limit counts characters, that of details bytes, and that of a list steps.
fn a_draft_has_limits(dev: TestClient) {
  for extra in [0, 1] {
    for (field, body) in [
      ("title", DraftBody { title: "é".repeat(200 + extra) }),
      ("details", DraftBody { title: "a", details: "é".repeat(4_000 + extra) }),
      ("steps", DraftBody { title: "a", steps: List.filled_by(100 + extra, _ => "a") }),
    ] {
      reply = post_draft(dev, body)
      if extra == 0 { expect reply.status() == 201 } else { expect_bad_field(reply, field) }
    }
  }
}

fn a_page_has_limits(dev: TestClient) {
  for path in ["/releases", "/corrections", "/drafts", "/plans"] {
    for limit in [1, 200] { expect dev.get("{path}?limit={limit}").status() == 200 }
    for limit in [0, 201] { expect_bad_field(dev.get("{path}?limit={limit}"), "limit") }
  }
}
