import json
import server/scenarios { anonymous }
import ./scenes { hire, with_server }

with scenarios

test "a member drafts a note, and a stranger can't" {
  with_server(() => {
    body = `{"title":"Dark mode","steps":["Clear the cache"]}`
    drafted = hire("ann", "developer").post("/drafts", body)
    expect drafted.status() == 201 and drafted.text_at("title") == "Dark mode"
    expect drafted.json_at("steps") == `["Clear the cache"]`
    expect anonymous().post("/drafts", body).status() == 401
  })
}

test "a blank title or step is refused, and so is too much text" {
  with_server(() => {
    ann = hire("ann", "developer")
    for body in [`{}`, `{"title":" "}`, `{"title":"a","steps":[""]}`] {
      expect ann.post("/drafts", body).status() == 400
    }

    for (last_size, status) in [(4_000, 201), (4_001, 400)] {
      steps: List<Text> = ["a".repeat(4_000), "b".repeat(last_size)]
      body = json.object().put("title", "a").put("steps", steps).finish()
      expect ann.post("/drafts", body).status() == status
    }
  })
}

test "the team reads a draft, and its author or a release manager changes it" {
  with_server(() => {
    (ann, bo) = (hire("ann", "developer"), hire("bo", "developer"))
    mia = hire("mia", "release_manager")
    drafted = ann.post("/drafts", `{"title":"First"}`)
    path = "/drafts/{drafted.text_at("id")}"
    expect bo.put(path, `{"title":"Mine"}`).status() == 403 and bo.delete(path).status() == 403
    expect ann.put(path, `{"title":"Second"}`).status() == 200
    expect bo.get(path).text_at("title") == "Second"
    expect mia.put(path, `{"title":"Third"}`).text_at("author") == drafted.text_at("author")
    expect ann.delete(path).status() == 204 and ann.get(path).status() == 404
  })
}

test "drafts are listed in pages, oldest first" {
  with_server(() => {
    ann = hire("ann", "developer")
    for title in ["a", "b", "c"] {
      _ = ann.post("/drafts", json.object().put("title", title).finish())
    }

    first = ann.get("/drafts?limit=2")
    expect first.int_at("drafts.size") == 2 and first.text_at("drafts.0.title") == "a"
    expect ann.get("/drafts?cursor={first.text_at("next")}").text_at("drafts.0.title") == "c"
  })
}
