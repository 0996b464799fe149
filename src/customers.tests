import server/scenarios { Reply, TestClient, anonymous }
import ./scenes {
  DraftBody, backport, change, changes, hire, listed, plan_version, put_draft, reversal, save_draft,
  ship, ship_search_that_returns, told, with_server,
}

with scenarios

// 1.0 - 2.0 - 3.0    2.0 adds search, the fix and sync. 3.0 reverses sync and 1.0's export.
//    \- 1.1          1.1 has a backport of the fix, and a patch of its own.
fn ship_two_branches() -> TestClient {
  mia = hire("mia", "release_manager")
  (export, fix, sync) = (change(mia, "export"), change(mia, "fix"), change(mia, "sync"))
  ship(mia, "1.0", none, [export])
  ship(mia, "1.1", "1.0", [backport(mia, "old fix", fix), change(mia, "patch")])
  ship(mia, "2.0", "1.0", [change(mia, "search"), fix, sync])
  ship(mia, "3.0", "2.0", [reversal(mia, "no sync", sync), reversal(mia, "no export", export)])
  mia
}

test "a customer is told what they would gain and lose" {
  with_server(() => {
    _ = ship_two_branches()
    for (from, to, gained, lost) in [
      ("1.0", "2.0", "search, fix, sync", ""),
      ("1.1", "2.0", "search, sync", "patch"),
      ("1.0", "3.0", "search, fix", "export"),
      ("3.0", "1.1", "export, patch", "search"),
      ("1.1", "1.0", "", "old fix, patch"),
      ("2.0", "2.0", "", ""),
    ] {
      reply = changes(from, to)
      expect listed(reply, "gained", "title").join(", ") == gained
      expect listed(reply, "lost", "title").join(", ") == lost
    }

    expect not changes("1.0", "3.0").contains("sync")
  })
}

test "a customer is given the steps in order" {
  with_server(() => {
    _ = ship_two_branches()
    for (from, to, steps) in [
      ("1.0", "2.0", "do search, do fix, do sync"),
      ("1.1", "3.0", "undo patch, do search, do no export"),
      ("3.0", "1.1", "undo no export, undo search, do patch"),
      ("2.0", "2.0", ""),
    ] {
      expect listed(changes(from, to), "steps", "instruction").join(", ") == steps
    }

    expect listed(changes("1.1", "3.0"), "steps", "action") == ["undo", "apply", "apply"]
    expect listed(changes("1.1", "3.0"), "steps", "version") == ["1.1", "2.0", "3.0"]
  })
}

test "a note's own steps keep their order, even when it's undone" {
  with_server(() => {
    mia = hire("mia", "release_manager")
    body = DraftBody { title: "a", steps: ["stop", "migrate"], undo_steps: ["stop", "restore"] }
    ship(mia, "1.0", none, [])
    ship(mia, "2.0", "1.0", [save_draft(mia, body)])
    expect listed(changes("1.0", "2.0"), "steps", "instruction") == ["stop", "migrate"]
    expect listed(changes("2.0", "1.0"), "steps", "instruction") == ["stop", "restore"]
  })
}

const search_and_export: List<Text> = [
  "gain 2.0 Search",
  "gain 2.1 Export",
  "apply 2.0 Install the indexer",
  "apply 2.0 Build the index",
  "apply 2.1 Create the export folder",
]

const only_export: List<Text> = ["gain 2.1 Export", "apply 2.1 Create the export folder"]
const only_return: List<Text> = ["gain 2.2 Turn search back on", "apply 2.2 Set SEARCH=on"]

test "a customer who skips a change, its reversal and its return is told to install it" {
  with_server(() => {
    (search, _) = ship_search_that_returns(hire("mia", "release_manager"))
    expect told("1.0", "2.2") == search_and_export
    expect changes("1.0", "2.2").text_at("gained.0.note") == search
  })
}

test "one who goes back past all three is told to remove it" {
  with_server(() => {
    _ = ship_search_that_returns(hire("mia", "release_manager"))
    expect told("2.2", "1.0") == [
      "lose 2.0 Search",
      "lose 2.1 Export",
      "undo 2.1 Delete the export folder",
      "undo 2.0 Remove the indexer",
    ]
  })
}

test "one who passes only the return is told of that, and two of the three cancel out" {
  with_server(() => {
    _ = ship_search_that_returns(hire("mia", "release_manager"))
    expect told("2.1", "2.2") == only_return
    expect told("2.2", "2.1") == ["lose 2.2 Turn search back on", "undo 2.2 Set SEARCH=off"]
    expect told("2.0", "2.2") == only_export
    expect told("1.0", "2.1") == only_export
  })
}

test "a second reversal and return cancel out too" {
  with_server(() => {
    mia = hire("mia", "release_manager")
    (_, back_on) = ship_search_that_returns(mia)
    off_again =
      save_draft(mia, DraftBody { kind: "reversal", of: back_on, title: "Search off again" })
    ship(mia, "2.3", "2.2", [off_again])
    back_again =
      save_draft(mia, DraftBody { kind: "reversal", of: off_again, title: "Search is back" })
    ship(mia, "2.4", "2.3", [back_again])
    expect told("1.0", "2.4") == search_and_export
    expect told("2.1", "2.4") == only_return
    expect told("1.0", "2.3") == only_export
  })
}

test "a customer on another branch installs a change that came back, unless they have its backport" {
  with_server(() => {
    mia = hire("mia", "release_manager")
    (search, _) = ship_search_that_returns(mia)
    ship(mia, "1.0.1", "1.0", [])
    copied = save_draft(mia, DraftBody { kind: "backport", of: search, title: "Search in 1.x" })
    ship(mia, "1.1", "1.0", [copied])
    expect told("1.0.1", "2.2") == search_and_export
    expect told("1.1", "2.2") == only_export
  })
}

// 1.0 - 2.0 - 2.1 - 2.2 - 2.3
//
// 1.0 has the old DB. 2.0 turns it off, and 2.1 back on. 2.2 adds the new DB, and 2.3 drops the old
// one. Returns the id of the note that adds the old DB.
fn ship_move_to_new_db(mia: TestClient) -> Text {
  old_db = save_draft(mia, DraftBody {
    title: "Old DB",
    steps: ["Install old DB"],
    undo_steps: ["Remove old DB"],
  })

  ship(mia, "1.0", none, [old_db])
  off = save_draft(mia, DraftBody {
    kind: "reversal",
    of: old_db,
    title: "Old DB off",
    steps: ["Turn off"],
    undo_steps: ["Turn on"],
  })

  ship(mia, "2.0", "1.0", [off])
  on = save_draft(mia, DraftBody { kind: "reversal", of: off, title: "Old DB on" })
  ship(mia, "2.1", "2.0", [on])
  new_db = save_draft(mia, DraftBody {
    title: "New DB",
    steps: ["Copy old to new"],
    undo_steps: ["Copy new to old"],
  })

  ship(mia, "2.2", "2.1", [new_db])
  dropped = save_draft(mia, DraftBody { kind: "reversal", of: old_db, title: "Drop old DB" })
  ship(mia, "2.3", "2.2", [dropped])
  old_db
}

test "a customer copies their data before the last reversal removes it" {
  with_server(() => {
    mia = hire("mia", "release_manager")
    _ = ship_move_to_new_db(mia)
    ship(mia, "1.1", "1.0", [])
    for older in ["1.0", "1.1"] {
      expect told(older, "2.3") == [
        "gain 2.2 New DB",
        "lose 1.0 Old DB",
        "removal 2.0 Old DB off",
        "removal 2.3 Drop old DB",
        "apply 2.2 Copy old to new",
        "apply 2.3 Remove old DB",
      ]

      expect told("2.3", older) == [
        "gain 1.0 Old DB",
        "lose 2.2 New DB",
        "undo 2.3 Install old DB",
        "undo 2.2 Copy new to old",
      ]
    }

    expect listed(changes("1.0", "2.0"), "steps", "instruction") == ["Turn off"]
    expect listed(changes("2.0", "2.3"), "steps", "instruction") == ["Copy old to new"]
  })
}

test "if the last reversal has no steps, an earlier one's aren't used" {
  with_server(() => {
    mia = hire("mia", "release_manager")
    old_db = ship_move_to_new_db(mia)
    forgotten = save_draft(mia, DraftBody {
      kind: "reversal",
      of: old_db,
      title: "Forget old DB",
      steps: [],
      undo_steps: [],
    })

    ship(mia, "2.2.1", "2.2", [forgotten])
    expect listed(changes("1.0", "2.2.1"), "steps", "instruction") == ["Copy old to new"]
    expect listed(changes("2.2.1", "1.0"), "steps", "instruction") == ["Copy new to old"]
  })
}

test "releases are listed newest first, and each shows its own notes" {
  with_server(() => {
    _ = ship_two_branches()
    first = anonymous().get("/releases?limit=3")
    expect listed(first, "releases", "version") == ["3.0", "2.0", "1.1"]
    expect listed(
      anonymous().get("/releases?cursor={first.text_at("next")}"),
      "releases",
      "version",
    ) == ["1.0"]

    shown = anonymous().get("/releases/1.1")
    expect shown.text_at("parent") == "1.0"
      and listed(shown, "notes", "kind") == ["backport", "change"]
  })
}

test "a planned version changes no answer, and looks like one that doesn't exist" {
  with_server(() => {
    mia = ship_two_branches()
    paths = ["/changes?from=1.1&to=3.0", "/changes?from=3.0&to=4.0", "/releases", "/releases/4.0"]
    before = paths.map(path => anonymous().get(path).body)
    search = changes("1.0", "3.0").text_at("gained.0.note")
    expect plan_version(mia, "4.0", "3.0", [reversal(mia, "no search", search)]).status() == 200
    expect paths.map(path => anonymous().get(path).body) == before
    expect changes("3.0", "4.0").status() == 404
      and changes("4.0", "3.0").text_at("field") == "from"
  })
}

test "a backport that's released first shows nothing of its original" {
  with_server(() => {
    mia = hire("mia", "release_manager")
    fix = change(mia, "secret")
    ship(mia, "1.0", none, [])
    ship(mia, "1.1", "1.0", [backport(mia, "copy", fix)])
    for reply in [changes("1.0", "1.1"), anonymous().get("/releases/1.1")] {
      expect reply.contains("copy") and not reply.contains("secret") and not reply.contains(fix)
    }
  })
}

test "nor does one that leaves out its steps" {
  with_server(() => {
    mia = hire("mia", "release_manager")
    fix = change(mia, "secret")
    ship(mia, "1.0", none, [])
    _ = plan_version(mia, "2.0", "1.0", [fix])
    copied = backport(mia, "copy", fix)
    _ = put_draft(mia, copied, DraftBody { kind: "backport", of: fix, title: "A copy" })
    ship(mia, "1.1", "1.0", [copied])
    for reply in [changes("1.0", "1.1"), changes("1.1", "1.0"), anonymous().get("/releases/1.1")] {
      expect reply.contains(copied) and not reply.contains("secret")
    }
  })
}
