import server/scenarios { anonymous }
import ./scenes { add_member, expect_bad_field, hire, rows, signed_in, try_login, with_server }

with scenarios

test "only a release manager adds members, and nobody adds an admin" {
  with_server(() => {
    (mia, dev) = (hire("mia", "release_manager"), hire("dev", "developer"))
    expect add_member(anonymous(), "eve", "developer").status() == 401
    expect add_member(dev, "eve", "developer").status() == 403
    for adder in [mia, signed_in("root")] {
      expect_bad_field(add_member(adder, "eve", "admin"), "role")
    }

    expect try_login("eve", "eve password").status() == 401

    expect add_member(signed_in("root"), "max", "release_manager").text_at("role")
      == "release_manager"
    expect add_member(mia, "max", "developer").status() == 409
    expect dev.get("/members").int_at("members.size") == 4
  })
}

test "only the admin adds a release manager" {
  with_server(() => {
    mia = hire("mia", "release_manager")
    for name in ["max", "ｍｉａ", "mia"] {
      expect add_member(mia, name, "release_manager").status() == 403
    }

    expect mia.post("/members", `{"name":"max","password":"x","role":"release_manager"}`).status()
      == 403
    expect add_member(mia, "dev", "developer").status() == 201
    expect rows(mia.get("/members"), "members", ["name", "role"])
      == ["root admin", "mia release_manager", "dev developer"]
    expect add_member(signed_in("root"), "max", "release_manager").status() == 201
  })
}

test "a member is removed only by a higher role, and is then shut out" {
  with_server(() => {
    mia = hire("mia", "release_manager")
    id = add_member(signed_in("root"), "max", "release_manager").text_at("id")
    max = signed_in("max")
    expect mia.delete("/members/{id}").status() == 403
    expect signed_in("root").delete("/members/{id}").status() == 204
    expect max.get("/members").status() == 401
    expect signed_in("root").delete("/members/{id}").status() == 404
  })
}

test "the admin can shut out whoever they've added, in any role" {
  role = each(Role.all)
  with_server(() => {
    root = signed_in("root")
    added = add_member(root, "eve", role.name)
    if added.status() == 201 { _ = root.delete("/members/{added.text_at("id")}") }
    expect try_login("eve", "eve password").status() == 401
  })
}

test "a new password replaces the old, and logging out ends the session" {
  with_server(() => {
    dev = hire("dev", "developer")
    changed =
      dev.post("/password", `{"old_password":"dev password","new_password":"only mine now"}`)
    expect try_login("dev", "dev password").status() == 401
    expect try_login("dev", "only mine now").status() == 200

    renewed = anonymous().with_login(changed)
    expect renewed.post("/logout", "").status() == 204
    expect renewed.get("/members").status() == 401
  })
}
