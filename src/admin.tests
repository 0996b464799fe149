import server/scenarios { TestClient, anonymous, start }
import ./scenes {
  change, hire, plan_version, release, rows, ship_search_that_returns, signed_in, try_login,
  with_server,
}

with scenarios

fn restart_with_admin(name: Str) {
  start(["ADMIN_NAME={name}", "ADMIN_PASSWORD={name} password"])
}

// Each member's name and role, in the order that they joined.
fn team_seen_by(member: TestClient) -> List<Text> {
  rows(member.get("/members"), "members", ["name", "role"])
}

test "a start that adds an admin shuts out whoever stole the last one, and keeps their work" {
  with_server(() => {
    root = signed_in("root")
    _ = ship_search_that_returns(root)
    answer = anonymous().get("/changes?from=1.0&to=2.2").body
    mia = hire("mia", "release_manager")
    draft = change(root, "sync")
    expect plan_version(root, "3.0", "2.2", [draft]).status() == 200
    thief = anonymous().with_login(
      root.post("/password", `{"old_password":"root password","new_password":"only mine now"}`)
    )

    expect thief.get("/members").status() == 200

    restart_with_admin("root2")
    expect release(thief, "3.0").status() == 401
    expect try_login("root", "only mine now").status() == 401
    expect team_seen_by(mia) == ["mia release_manager", "root2 admin"]
    expect mia.get("/drafts/{draft}").text_at("title") == "sync"
    expect anonymous().get("/changes?from=1.0&to=2.2").body == answer
  })
}

test "a start that adds nobody removes nobody" {
  with_server(() => {
    _ = hire("mia", "release_manager")
    restart_with_admin("root2")
    root2 = signed_in("root2")
    for (name, password) in [
      ("root2", "root2 password"),
      ("", ""),
      ("mia", "a long password"),
      ("root", "root password"),
      ("root3", "x"),
    ] {
      start(["ADMIN_NAME={name}", "ADMIN_PASSWORD={password}"])
      expect team_seen_by(root2) == ["mia release_manager", "root2 admin"]
    }
  })
}
