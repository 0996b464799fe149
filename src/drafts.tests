import tasks
import server/scenarios { anonymous }
import ./scenes {
  DraftBody, backport, change, expect_bad_field, expect_conflict, hire, post_draft, put_draft,
  reversal, save_draft, ship, with_server,
}

with scenarios

test "a member drafts a note, and a stranger can't" {
  with_server(() => {
    body = DraftBody { title: "Dark mode", steps: ["Clear the cache"] }
    drafted = post_draft(hire("ann", "developer"), body)
    expect drafted.status() == 201 and drafted.text_at("title") == "Dark mode"
    expect drafted.json_at("steps") == `["Clear the cache"]`
    expect post_draft(anonymous(), body).status() == 401
  })
}

test "a blank title or step is refused, and so is too much text" {
  with_server(() => {
    ann = hire("ann", "developer")
    expect ann.post("/drafts", "\{}").status() == 400
    expect_bad_field(post_draft(ann, DraftBody { title: " " }), "title")
    expect_bad_field(post_draft(ann, DraftBody { title: "a", steps: [""] }), "steps[0]")

    for (last_size, status) in [(4_000, 201), (4_001, 400)] {
      steps: List<Text> = ["a".repeat(4_000), "b".repeat(last_size)]
      expect post_draft(ann, DraftBody { title: "a", steps }).status() == status
    }
  })
}

test "the team reads a draft, and its author or a release manager changes it" {
  with_server(() => {
    (ann, bo) = (hire("ann", "developer"), hire("bo", "developer"))
    mia = hire("mia", "release_manager")
    drafted = post_draft(ann, DraftBody { title: "First" })
    id = drafted.text_at("id")
    path = "/drafts/{id}"
    expect put_draft(bo, id, DraftBody { title: "Mine" }).status() == 403
      and bo.delete(path).status() == 403
    expect put_draft(ann, id, DraftBody { title: "Second" }).status() == 200
    expect bo.get(path).text_at("title") == "Second"
    expect put_draft(mia, id, DraftBody { title: "Third" }).text_at("author")
      == drafted.text_at("author")
    expect ann.delete(path).status() == 204 and ann.get(path).status() == 404
  })
}

test "drafts are listed in pages, oldest first" {
  with_server(() => {
    ann = hire("ann", "developer")
    for title in ["a", "b", "c"] { _ = save_draft(ann, DraftBody { title }) }

    first = ann.get("/drafts?limit=2")
    expect first.int_at("drafts.size") == 2 and first.text_at("drafts.0.title") == "a"
    expect ann.get("/drafts?cursor={first.text_at("next")}").text_at("drafts.0.title") == "c"
  })
}

test "a reversal or a backport names another note, and a change names none" {
  with_server(() => {
    ann = hire("ann", "developer")
    fix = change(ann, "fix")
    expect ann.get("/drafts/{backport(ann, "copy", fix)}").text_at("of") == fix
    expect ann.post("/drafts", `{"title":"a"}`).status() == 400
    for body in [
      DraftBody { kind: "backport", title: "a" },
      DraftBody { kind: "reversal", of: "nothing", title: "a" },
      DraftBody { kind: "change", of: fix, title: "a" },
    ] {
      expect_bad_field(post_draft(ann, body), "of")
    }

    other = change(ann, "other")
    of_itself = DraftBody { kind: "backport", of: other, title: "a" }
    expect_bad_field(put_draft(ann, other, of_itself), "of")
  })
}

test "a backport inherits the released steps that it leaves out, and a reversal swaps them" {
  with_server(() => {
    ann = hire("ann", "developer")
    fix = change(ann, "fix")
    ship(hire("mia", "release_manager"), "1.0", none, [fix])
    bare = DraftBody { kind: "backport", of: fix, title: "a" }
    for (body, steps, undo_steps) in [
      (bare, `["do fix"]`, `["undo fix"]`),
      (DraftBody { ..bare, steps: [] }, `[]`, `["undo fix"]`),
      (DraftBody { ..bare, kind: "reversal" }, `["undo fix"]`, `["do fix"]`),
    ] {
      drafted = post_draft(ann, body)
      expect drafted.json_at("steps") == steps and drafted.json_at("undo_steps") == undo_steps
    }
  })
}

test "a note that's of a draft has to give the steps that it would have inherited" {
  with_server(() => {
    ann = hire("ann", "developer")
    fix = save_draft(ann, DraftBody { title: "fix", steps: ["do fix"] })
    bare_backport = DraftBody { kind: "backport", of: fix, title: "a" }
    bare_reversal = DraftBody { ..bare_backport, kind: "reversal" }
    for (bare, needed, mended) in [
      (bare_backport, "steps", DraftBody { ..bare_backport, steps: [] }),
      (bare_reversal, "undo_steps", DraftBody { ..bare_reversal, undo_steps: [] }),
    ] {
      expect_bad_field(post_draft(ann, bare), needed)
      drafted = post_draft(ann, mended)
      expect drafted.json_at("steps") == "[]" and drafted.json_at("undo_steps") == "[]"
    }
  })
}

test "a draft can be marked anew or deleted only while no other refers to it" {
  with_server(() => {
    ann = hire("ann", "developer")
    (fix, other) = (change(ann, "fix"), change(ann, "other"))
    undone = reversal(ann, "undone", fix)
    as_backport = DraftBody { kind: "backport", of: other, title: "a", steps: [], undo_steps: [] }
    expect_conflict(put_draft(ann, fix, as_backport), "referred_to")
    expect_conflict(ann.delete("/drafts/{fix}"), "referred_to")
    expect put_draft(ann, fix, DraftBody { title: "Reworded" }).status() == 200

    expect ann.delete("/drafts/{undone}").status() == 204
    expect put_draft(ann, fix, as_backport).text_at("kind") == "backport"
  })
}

test "if a draft is deleted and backported at once, just one of those happens" {
  with_server(() => {
    ann = hire("ann", "developer")
    fix = change(ann, "fix")
    body = DraftBody { kind: "backport", of: fix, title: "a", steps: [], undo_steps: [] }
    statuses = simulate(only: [], () => tasks.map_index(2, i => {
      if i == 0 { ann.delete("/drafts/{fix}").status() } else { post_draft(ann, body).status() }
    }))

    expect statuses == [204, 400] or statuses == [409, 201]
  })
}

test "of two drafts that a developer saves at once, just one can be their 1,000th" {
  set_time_limit(120s)
  with_server(() => {
    ann = hire("ann", "developer")
    body = DraftBody { title: "a" }
    for _ in 0..999 { expect post_draft(ann, body).status() == 201 }

    replies = simulate(only: [], () => tasks.map_index(2, _ => post_draft(ann, body)))
    expect replies.map(reply => reply.status()).sorted() == [201, 409]
    refused = post_draft(ann, body)
    expect_conflict(refused, "too_many_drafts")
    expect refused.text_at("message") == "a developer can have at most 1,000 drafts"
    expect_bad_field(post_draft(ann, DraftBody { ..body, kind: "backport", of: "nothing" }), "of")
  })
}

test "a count in a message has its commas" (count: Size) {
  expect "{with_commas(count)}" == count.with_commas()
}
