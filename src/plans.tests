import tasks
import server/scenarios
import ./scenes {
  DraftBody, change, expect_bad_field, expect_conflict, hire, plan_version, put_draft, with_server,
}

with scenarios

test "a release manager plans a version, and a developer can only read the plan" {
  with_server(() => {
    (mia, ann) = (hire("mia", "release_manager"), hire("ann", "developer"))
    fix = change(ann, "fix")
    expect plan_version(ann, "1.1", "1.0", [fix]).status() == 403
    expect plan_version(mia, "1.1", "1.0", [fix]).status() == 200
    expect ann.get("/plans/1.1").text_at("notes.0") == fix
    expect ann.get("/plans").text_at("plans.0.parent") == "1.0"
    expect ann.delete("/plans/1.1").status() == 403
    expect mia.delete("/plans/1.1").status() == 204 and ann.get("/plans/1.1").status() == 404
  })
}

test "a plan has a plain name, and lists drafts that no other plan has, once each" {
  with_server(() => {
    mia = hire("mia", "release_manager")
    fix = change(mia, "fix")
    expect plan_version(mia, "1%200", none, []).status() == 400
    expect plan_version(mia, "1.0", none, ["nothing"]).status() == 400
    expect_bad_field(plan_version(mia, "1.0", none, [fix, fix]), "notes[1]")
    for _ in 0..2 { expect plan_version(mia, "1.0", none, [fix]).status() == 200 }
    expect_conflict(plan_version(mia, "2.0", none, [fix]), "planned")
  })
}

test "a bad name gets the same message in the path as in the body" {
  with_server(() => {
    mia = hire("mia", "release_manager")
    (in_path, in_body) = (plan_version(mia, "1%200", none, []), plan_version(mia, "2.0", "1 0", []))
    expect_bad_field(in_path, "version")
    expect_bad_field(in_body, "parent")
    expect in_path.text_at("message").trim_prefix("version")
      == in_body.text_at("message").trim_prefix("parent")
  })
}

test "only a release manager rewrites a planned draft, and nobody deletes it" {
  with_server(() => {
    (mia, ann) = (hire("mia", "release_manager"), hire("ann", "developer"))
    fix = change(ann, "fix")
    _ = plan_version(mia, "1.0", none, [fix])
    reworded = DraftBody { title: "Reworded" }
    expect put_draft(ann, fix, reworded).status() == 403
    expect put_draft(mia, fix, reworded).text_at("planned_for") == "1.0"
    expect_conflict(mia.delete("/drafts/{fix}"), "planned")

    _ = plan_version(mia, "1.0", none, [])
    expect ann.delete("/drafts/{fix}").status() == 204
  })
}

test "if two plans ask for one draft at once, just one gets it" {
  with_server(() => {
    mia = hire("mia", "release_manager")
    fix = change(mia, "fix")
    statuses = simulate(
      only: [],
      () => tasks.map_index(2, i => plan_version(mia, "{i}.0", none, [fix]).status()),
    )
    expect statuses.sorted() == [200, 409]
  })
}

test "a plan has at most 1,000 notes" {
  with_server(() => {
    refused =
      plan_version(hire("mia", "release_manager"), "1.0", none, List.filled_by(1_001, i => "{i}"))
    expect refused.status() == 400 and refused.contains("at most 1,000 notes")
  })
}
