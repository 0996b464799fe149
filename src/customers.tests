import server/scenarios { Reply, TestClient, anonymous }
import ./scenes { backport, change, hire, listed, plan_version, reversal, ship, with_server }

with scenarios

// 1.0 - 2.0 - 3.0    2.0 adds search, the fix and sync. 3.0 reverses sync and 1.0's export.
//    \- 1.1          1.1 has a backport of the fix, and a patch of its own.
fn ship_sample() -> TestClient {
  mia = hire("mia", "release_manager")
  (export, fix, sync) = (change(mia, "export"), change(mia, "fix"), change(mia, "sync"))
  ship(mia, "1.0", none, [export])
  ship(mia, "1.1", "1.0", [backport(mia, "old fix", fix), change(mia, "patch")])
  ship(mia, "2.0", "1.0", [change(mia, "search"), fix, sync])
  ship(mia, "3.0", "2.0", [reversal(mia, "no sync", sync), reversal(mia, "no export", export)])
  mia
}

fn changes(from: Str, to: Str) -> Reply { anonymous().get("/changes?from={from}&to={to}") }

test "a customer is told what they would gain and lose" {
  with_server(() => {
    _ = ship_sample()
    for (from, to, gained, lost) in [
      ("1.0", "2.0", "search, fix, sync", ""),
      ("1.1", "2.0", "search, sync", "patch"),
      ("1.0", "3.0", "search, fix", "export"),
      ("3.0", "1.1", "export, patch", "search"),
      ("1.1", "1.0", "", "old fix, patch"),
      ("2.0", "2.0", "", ""),
    ] {
      reply = changes(from, to)
      expect listed(reply, "gained", "title").join(", ") == gained
      expect listed(reply, "lost", "title").join(", ") == lost
    }

    expect not changes("1.0", "3.0").contains("sync")
  })
}

test "a customer is given the steps in order" {
  with_server(() => {
    _ = ship_sample()
    for (from, to, steps) in [
      ("1.0", "2.0", "do search, do fix, do sync"),
      ("1.1", "3.0", "undo patch, do search, do no export"),
      ("3.0", "1.1", "undo no export, undo search, do patch"),
      ("2.0", "2.0", ""),
    ] {
      expect listed(changes(from, to), "steps", "instruction").join(", ") == steps
    }

    expect listed(changes("1.1", "3.0"), "steps", "action") == ["undo", "apply", "apply"]
    expect listed(changes("1.1", "3.0"), "steps", "version") == ["1.1", "2.0", "3.0"]
  })
}

test "a note's own steps keep their order, even when it's undone" {
  with_server(() => {
    mia = hire("mia", "release_manager")
    body =
      `{"kind":"change","title":"a","steps":["stop","migrate"],"undo_steps":["stop","restore"]}`
    ship(mia, "1.0", none, [])
    ship(mia, "2.0", "1.0", [mia.post("/drafts", body).text_at("id")])
    expect listed(changes("1.0", "2.0"), "steps", "instruction") == ["stop", "migrate"]
    expect listed(changes("2.0", "1.0"), "steps", "instruction") == ["stop", "restore"]
  })
}

test "releases are listed newest first, and each shows its own notes" {
  with_server(() => {
    _ = ship_sample()
    first = anonymous().get("/releases?limit=3")
    expect listed(first, "releases", "version") == ["3.0", "2.0", "1.1"]
    expect listed(
      anonymous().get("/releases?cursor={first.text_at("next")}"),
      "releases",
      "version",
    ) == ["1.0"]

    shown = anonymous().get("/releases/1.1")
    expect shown.text_at("parent") == "1.0"
      and listed(shown, "notes", "kind") == ["backport", "change"]
  })
}

test "a planned version changes no answer, and looks like one that doesn't exist" {
  with_server(() => {
    mia = ship_sample()
    paths = ["/changes?from=1.1&to=3.0", "/changes?from=3.0&to=4.0", "/releases", "/releases/4.0"]
    before = paths.map(path => anonymous().get(path).body)
    search = changes("1.0", "3.0").text_at("gained.0.note")
    expect plan_version(mia, "4.0", "3.0", [reversal(mia, "no search", search)]).status() == 200
    expect paths.map(path => anonymous().get(path).body) == before
    expect changes("3.0", "4.0").status() == 404
      and changes("4.0", "3.0").text_at("field") == "from"
  })
}

test "a backport that's released first shows nothing of its original" {
  with_server(() => {
    mia = hire("mia", "release_manager")
    fix = change(mia, "secret")
    ship(mia, "1.0", none, [])
    ship(mia, "1.1", "1.0", [backport(mia, "copy", fix)])
    for reply in [changes("1.0", "1.1"), anonymous().get("/releases/1.1")] {
      expect reply.contains("copy") and not reply.contains("secret") and not reply.contains(fix)
    }
  })
}

test "nor does one that leaves out its steps" {
  with_server(() => {
    mia = hire("mia", "release_manager")
    fix = change(mia, "secret")
    ship(mia, "1.0", none, [])
    _ = plan_version(mia, "2.0", "1.0", [fix])
    copied = backport(mia, "copy", fix)
    retitled = `{"kind":"backport","of":"FIX","title":"A copy"}`.replace("FIX", fix)
    _ = mia.put("/drafts/{copied}", retitled)
    ship(mia, "1.1", "1.0", [copied])
    for reply in [changes("1.0", "1.1"), changes("1.1", "1.0"), anonymous().get("/releases/1.1")] {
      expect reply.contains(copied) and not reply.contains("secret")
    }
  })
}
