import server/scenarios { anonymous }
import ./scenes { signed_in, with_server }

with scenarios

test "a member drafts a note, and a stranger can't" {
  with_server(() => {
    body = `{"title":"Dark mode","steps":["Clear the cache"]}`
    drafted = signed_in("root").post("/drafts", body)
    expect drafted.status() == 201 and drafted.text_at("title") == "Dark mode"
    expect drafted.json_at("steps") == `["Clear the cache"]`
    expect anonymous().post("/drafts", body).status() == 401
  })
}

test "a blank title or step is refused" {
  with_server(() => {
    root = signed_in("root")
    for body in [`{}`, `{"title":" "}`, `{"title":"a","steps":[""]}`] {
      expect root.post("/drafts", body).status() == 400
    }
  })
}
