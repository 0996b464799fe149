import tasks
import server/scenarios { TestClient, anonymous, becomes_true, kill, power_loss, start }
import ./scenes {
  add_member, change, changes, hire, plan_version, release, rows, ship_search_that_returns,
  signed_in, try_login, with_server,
}

with scenarios

fn restart_with_admin(name: Str) {
  start(["ADMIN_NAME={name}", "ADMIN_PASSWORD={name} password"])
}

// Each member's name and role, sorted. The reply's own order goes by the clock, which can go back.
fn team_seen_by(member: TestClient) -> List<Text> {
  rows(member.get("/members"), "members", ["name", "role"]).sorted()
}

test "a start that adds an admin shuts out whoever stole the last one, and keeps their work" {
  with_server(() => {
    root = signed_in("root")
    _ = ship_search_that_returns(root)
    answer = changes("1.0", "2.2").body
    mia = hire("mia", "release_manager")
    draft = change(root, "sync")
    expect plan_version(root, "3.0", "2.2", [draft]).status() == 200
    thief = anonymous().with_login(
      root.post("/password", `{"old_password":"root password","new_password":"only mine now"}`)
    )

    expect thief.get("/members").status() == 200

    restart_with_admin("root2")
    expect release(thief, "3.0").status() == 401
    expect try_login("root", "only mine now").status() == 401
    expect team_seen_by(mia) == ["mia release_manager", "root2 admin"]
    expect mia.get("/drafts/{draft}").text_at("title") == "sync"
    expect changes("1.0", "2.2").body == answer
  })
}

test "no request removes the new admin, even their own" {
  with_server(() => {
    mia = hire("mia", "release_manager")
    restart_with_admin("root2")
    root2 = joined("root2", "admin")
    for member in [mia, root2.client] {
      expect member.delete("/members/{root2.id}").status() == 403
    }
  })
}

test "a start that adds nobody removes nobody" {
  with_server(() => {
    _ = hire("mia", "release_manager")
    restart_with_admin("root2")
    root2 = signed_in("root2")
    for (name, password) in [
      ("root2", "root2 password"),
      ("", ""),
      ("mia", "a long password"),
      ("root", "root password"),
      ("root3", "x"),
    ] {
      start(["ADMIN_NAME={name}", "ADMIN_PASSWORD={password}"])
      expect team_seen_by(root2) == ["mia release_manager", "root2 admin"]
    }
  })
}

test "a start spends a name that's a member's, but not one whose password it refuses" {
  with_server(() => {
    root = signed_in("root")
    id = add_member(root, "mia", "release_manager").text_at("id")
    restart_with_admin("mia")
    expect root.delete("/members/{id}").status() == 204
    restart_with_admin("mia")
    expect team_seen_by(root) == ["root admin"]

    start(["ADMIN_NAME=root2", "ADMIN_PASSWORD=x"])
    restart_with_admin("root2")
    expect team_seen_by(signed_in("root2")) == ["root2 admin"]
  })
}

type Name = root | ann | bo | cy

// The admin may add and remove release managers, who share their names with would-be admins.
type Event =
  | start_with(Name)
  | start_with_bad_password(Name)
  | start_with_no_name
  | add_manager(Name)
  | remove_manager(Name)

type Events = List<Event> where it.size <= 8

// Each member has a client who signed in when they joined.
data ModelMember { name: Text, id: Text, role: Text, client: TestClient }

fn joined(name: Str, role: Str) -> ModelMember {
  login = try_login(name, "{name} password")
  ModelMember { name, id: login.text_at("id"), role, client: anonymous().with_login(login) }
}

test "after any starts, the only admin is the last one added, and nobody else is lost" (
  events: Events,
) {
  set_time_limit(120s)
  with_server(() => {
    var admin = joined("root", "admin"), replaced = List<ModelMember>()
    var managers = List<ModelMember>(), spent_names = Set<Text>()
    spent_names.add("root")
    for event in events {
      if event is :start_with(name) | :start_with_bad_password(name)
          and managers.any(member => member.name == name.name) {
        spent_names.add(name.name)
      }

      match event {
        :start_with(name) => {
          restart_with_admin(name.name)
          if not spent_names.has(name.name) {
            spent_names.add(name.name)
            replaced.push(replace(edit admin, joined(name.name, "admin")))
          }
        }
        :start_with_bad_password(name) => start(["ADMIN_NAME={name.name}", "ADMIN_PASSWORD=x"])
        :start_with_no_name => start(["ADMIN_NAME=", "ADMIN_PASSWORD=a long password"])
        :add_manager(name) => {
          reply = add_member(admin.client, name.name, "release_manager")
          if reply.status() == 201 { managers.push(joined(name.name, "release_manager")) }
        }
        :remove_manager(name) => {
          at = managers.find_where(member => member.name == name.name) else continue
          expect admin.client.delete("/members/{managers.remove(at).id}").status() == 204
        }
      }

      team = managers + [admin]
      for member in team {
        expect team_seen_by(member.client) == team.map(each => "{each.name} {each.role}").sorted()
      }

      for earlier in replaced {
        expect earlier.client.get("/members").status() == 401
        if not managers.any(member => member.name == earlier.name) {
          expect try_login(earlier.name, "{earlier.name} password").status() == 401
        }
      }
    }
  })
}

test "whatever fails during a start, the admin is replaced or stays, and is never one of two" {
  with_server(() => {
    (root, mia) = (signed_in("root"), hire("mia", "release_manager"))
    simulate(() => restart_with_admin("root2"))

    // A start with no name shows what's on the disk, and can't mend it.
    power_loss()
    start(["ADMIN_NAME="])
    if root.get("/members").status() == 200 {
      expect team_seen_by(mia) == ["mia release_manager", "root admin"]
    } else {
      expect team_seen_by(mia) == ["mia release_manager", "root2 admin"]
    }

    // An operator whose start failed tries again.
    restart_with_admin("root2")
    expect team_seen_by(signed_in("root2")) == ["mia release_manager", "root2 admin"]
  })
}

test "a thief who keeps calling as the server starts never gets in" {
  with_server(() => {
    thief = signed_in("root")
    kill()
    simulate(only: [], () => {
      _ = tasks.all(
        () => restart_with_admin("root2"),
        () => {
          expect becomes_true(10s, () => {
            reply = add_member(thief, "eve", "release_manager")
            if reply.end is :status(code) { expect code == 401 }
            reply.end is :status(_)
          })
        },
      )
    })

    expect team_seen_by(signed_in("root2")) == ["root2 admin"]
  })
}
