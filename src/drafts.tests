import json
import tasks
import server/scenarios { anonymous }
import ./scenes {
  backport, change, expect_bad_field, expect_conflict, hire, reversal, ship, with_server,
}

with scenarios

test "a member drafts a note, and a stranger can't" {
  with_server(() => {
    body = `{"kind":"change","title":"Dark mode","steps":["Clear the cache"]}`
    drafted = hire("ann", "developer").post("/drafts", body)
    expect drafted.status() == 201 and drafted.text_at("title") == "Dark mode"
    expect drafted.json_at("steps") == `["Clear the cache"]`
    expect anonymous().post("/drafts", body).status() == 401
  })
}

test "a blank title or step is refused, and so is too much text" {
  with_server(() => {
    ann = hire("ann", "developer")
    for body in [
      `{}`,
      `{"kind":"change","title":" "}`,
      `{"kind":"change","title":"a","steps":[""]}`,
    ] {
      expect ann.post("/drafts", body).status() == 400
    }

    for (last_size, status) in [(4_000, 201), (4_001, 400)] {
      steps: List<Text> = ["a".repeat(4_000), "b".repeat(last_size)]
      body = json.object().put("kind", "change").put("title", "a").put("steps", steps).finish()
      expect ann.post("/drafts", body).status() == status
    }
  })
}

test "the team reads a draft, and its author or a release manager changes it" {
  with_server(() => {
    (ann, bo) = (hire("ann", "developer"), hire("bo", "developer"))
    mia = hire("mia", "release_manager")
    drafted = ann.post("/drafts", `{"kind":"change","title":"First"}`)
    path = "/drafts/{drafted.text_at("id")}"
    expect bo.put(path, `{"kind":"change","title":"Mine"}`).status() == 403
      and bo.delete(path).status() == 403
    expect ann.put(path, `{"kind":"change","title":"Second"}`).status() == 200
    expect bo.get(path).text_at("title") == "Second"
    expect mia.put(path, `{"kind":"change","title":"Third"}`).text_at("author")
      == drafted.text_at("author")
    expect ann.delete(path).status() == 204 and ann.get(path).status() == 404
  })
}

test "drafts are listed in pages, oldest first" {
  with_server(() => {
    ann = hire("ann", "developer")
    for title in ["a", "b", "c"] {
      _ = ann.post("/drafts", json.object().put("kind", "change").put("title", title).finish())
    }

    first = ann.get("/drafts?limit=2")
    expect first.int_at("drafts.size") == 2 and first.text_at("drafts.0.title") == "a"
    expect ann.get("/drafts?cursor={first.text_at("next")}").text_at("drafts.0.title") == "c"
  })
}

test "a reversal or a backport names another note, and a change names none" {
  with_server(() => {
    ann = hire("ann", "developer")
    fix = change(ann, "fix")
    expect ann.get("/drafts/{backport(ann, "copy", fix)}").text_at("of") == fix
    for body in [
      `{"title":"a"}`,
      `{"kind":"backport","title":"a"}`,
      `{"kind":"reversal","of":"nothing","title":"a"}`,
      `{"kind":"change","of":"FIX","title":"a"}`,
    ] {
      expect ann.post("/drafts", body.replace("FIX", fix)).status() == 400
    }

    other = change(ann, "other")
    of_itself = `{"kind":"backport","of":"ID","title":"a"}`.replace("ID", other)
    expect_bad_field(ann.put("/drafts/{other}", of_itself), "of")
  })
}

test "a backport inherits the released steps that it leaves out, and a reversal swaps them" {
  with_server(() => {
    ann = hire("ann", "developer")
    fix = change(ann, "fix")
    ship(hire("mia", "release_manager"), "1.0", none, [fix])
    for (fields, steps, undo_steps) in [
      (`"kind":"backport"`, `["do fix"]`, `["undo fix"]`),
      (`"kind":"backport","steps":[]`, `[]`, `["undo fix"]`),
      (`"kind":"reversal"`, `["undo fix"]`, `["do fix"]`),
    ] {
      drafted = ann.post(
        "/drafts",
        `{FIELDS,"of":"FIX","title":"a"}`.replace("FIELDS", fields).replace("FIX", fix),
      )
      expect drafted.json_at("steps") == steps and drafted.json_at("undo_steps") == undo_steps
    }
  })
}

test "a note that's of a draft has to give the steps that it would have inherited" {
  with_server(() => {
    ann = hire("ann", "developer")
    fix = ann.post("/drafts", `{"kind":"change","title":"fix","steps":["do fix"]}`).text_at("id")
    for (kind, needed) in [("backport", "steps"), ("reversal", "undo_steps")] {
      bare = json.object().put("kind", kind).put("of", fix).put("title", "a")
      expect_bad_field(ann.post("/drafts", bare.finish()), needed)

      drafted = ann.post("/drafts", bare.put(needed, List<Text>()).finish())
      expect drafted.json_at("steps") == "[]" and drafted.json_at("undo_steps") == "[]"
    }
  })
}

test "a draft can be marked anew or deleted only while no other refers to it" {
  with_server(() => {
    ann = hire("ann", "developer")
    (fix, other) = (change(ann, "fix"), change(ann, "other"))
    undone = reversal(ann, "undone", fix)
    as_backport =
      `{"kind":"backport","of":"ID","title":"a","steps":[],"undo_steps":[]}`.replace("ID", other)
    expect_conflict(ann.put("/drafts/{fix}", as_backport), "referred_to")
    expect_conflict(ann.delete("/drafts/{fix}"), "referred_to")
    expect ann.put("/drafts/{fix}", `{"kind":"change","title":"Reworded"}`).status() == 200

    expect ann.delete("/drafts/{undone}").status() == 204
    expect ann.put("/drafts/{fix}", as_backport).text_at("kind") == "backport"
  })
}

test "if a draft is deleted and backported at once, just one of those happens" {
  with_server(() => {
    ann = hire("ann", "developer")
    fix = change(ann, "fix")
    body =
      `{"kind":"backport","of":"FIX","title":"a","steps":[],"undo_steps":[]}`.replace("FIX", fix)
    statuses = simulate(only: [], () => tasks.map_index(2, i => {
      if i == 0 { ann.delete("/drafts/{fix}").status() } else { ann.post("/drafts", body).status() }
    }))

    expect statuses == [204, 400] or statuses == [409, 201]
  })
}

test "of two drafts that a developer saves at once, just one can be their 1,000th" {
  set_time_limit(120s)
  with_server(() => {
    ann = hire("ann", "developer")
    body = `{"kind":"change","title":"a"}`
    for _ in 0..999 { expect ann.post("/drafts", body).status() == 201 }

    replies = simulate(only: [], () => tasks.map_index(2, _ => ann.post("/drafts", body)))
    expect replies.map(reply => reply.status()).sorted() == [201, 409]
    expect_conflict(ann.post("/drafts", body), "too_many_drafts")
    expect ann.post("/drafts", `{"kind":"backport","of":"nothing","title":"a"}`).status() == 400
  })
}
