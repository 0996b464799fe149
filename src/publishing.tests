import tasks
import server/scenarios
import ./scenes { backport, change, hire, plan_version, release, reversal, ship, with_server }

with scenarios

test "only a release manager publishes, and then the version and its notes are fixed" {
  with_server(() => {
    (mia, ann) = (hire("mia", "release_manager"), hire("ann", "developer"))
    fix = change(ann, "fix")
    expect release(mia, "1.0").status() == 404
    _ = plan_version(mia, "1.0", none, [fix])
    expect release(ann, "1.0").status() == 403
    expect release(mia, "1.0").status() == 201

    expect release(mia, "1.0").text_at("error") == "released"
    expect plan_version(mia, "1.0", none, []).text_at("error") == "released"
    expect plan_version(mia, "1.1", "1.0", [fix]).status() == 400
    expect mia.put("/drafts/{fix}", `{"kind":"change","title":"Reworded"}`).status() == 404
    expect mia.delete("/drafts/{fix}").status() == 404 and mia.delete("/plans/1.0").status() == 404
  })
}

test "every version but the first is released after its parent" {
  with_server(() => {
    mia = hire("mia", "release_manager")
    _ = plan_version(mia, "1.1", "1.0", [])
    expect release(mia, "1.1").text_at("error") == "parent_unreleased"
    ship(mia, "1.0", none, [])
    expect release(mia, "1.1").status() == 201

    _ = plan_version(mia, "2.0", none, [])
    expect release(mia, "2.0").text_at("error") == "parent_needed"
    _ = plan_version(mia, "2.0", "2.0", [])
    expect release(mia, "2.0").text_at("error") == "parent_unreleased"
  })
}

test "a note that doesn't fit its branch stops the release, and nothing is published" {
  with_server(() => {
    mia = hire("mia", "release_manager")
    (fix, other) = (change(mia, "fix"), change(mia, "other"))
    ship(mia, "1.0", none, [])
    ship(mia, "2.0", "1.0", [fix])

    _ = plan_version(mia, "2.1", "2.0", [other, backport(mia, "copy", fix)])
    refused = release(mia, "2.1")
    expect refused.text_at("error") == "already_present" and refused.text_at("field") == "notes[1]"
    expect mia.get("/drafts/{other}").text_at("planned_for") == "2.1"

    _ = plan_version(mia, "1.1", "1.0", [reversal(mia, "undone", fix)])
    expect release(mia, "1.1").text_at("error") == "nothing_to_reverse"
  })
}

test "a fix whose backport has been released can't be deleted" {
  with_server(() => {
    mia = hire("mia", "release_manager")
    fix = change(mia, "fix")
    ship(mia, "1.0", none, [backport(mia, "copy", fix)])
    expect mia.delete("/drafts/{fix}").text_at("error") == "referred_to"
  })
}

test "if two managers release a version at once, it's published once" {
  with_server(() => {
    managers = [hire("mia", "release_manager"), hire("max", "release_manager")]
    _ = plan_version(managers[0], "1.0", none, [change(managers[0], "fix")])
    statuses =
      simulate(only: [], () => tasks.map_index(2, i => release(managers[i], "1.0").status()))
    expect statuses.sorted() == [201, 409]
  })
}
