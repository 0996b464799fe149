// Each test plays a scene with and without some unreleased work. A customer has to be sent the same
// bytes in both.
import server/scenarios { Reply, TestClient, anonymous }
import server/two_worlds
import ./scenes {
  CorrectionBody, DraftBody, at_most_one_list, backport, change, correct, expect_conflict,
  plan_version, post_draft, put_draft, release, reversal, ship, signed_in, usual_draft, with_server,
}

with scenarios

test "a customer can't tell that a version is planned" {
  two_worlds.run(with_server, worlds => {
    root = signed_in("root")
    fix = change(root, "fix")
    ship(root, "1.0", none, [])
    ship(root, "1.1", "1.0", [backport(root, "copy", fix)])
    _ = worlds.secretly(
      owner: root,
      outsiders: [anonymous()],
      () => plan_version(root, "2.0", "1.0", [fix]),
    )
    worlds.also_get(["/changes?from=1.0&to=1.1", "/changes?from=1.1&to=2.0", "/releases/2.0"])
  })
}

// Releases 1.0, and 1.1 with a backport of a fix that's still a draft. Returns that fix's id.
fn ship_backport(manager: TestClient) -> Text {
  fix = change(manager, "fix")
  ship(manager, "1.0", none, [change(manager, "export")])
  ship(manager, "1.1", "1.0", [backport(manager, "copy", fix)])
  fix
}

fn ask_about_every_version(edit worlds: two_worlds.Worlds) {
  for from in ["1.0", "1.1", "2.0"] {
    worlds.also_get(["/releases/{from}"])
    for to in ["1.0", "1.1", "2.0"] { worlds.also_get(["/changes?from={from}&to={to}"]) }
  }
}

fn secret_note(kind: Str, of: Text?) -> DraftBody {
  steps: List<Text> = ["secret step"]
  DraftBody { kind, of, title: "secret", details: "secret", steps, undo_steps: steps }
}

test "a customer can't tell that a note is drafted, even of one that they have" {
  kind = each("change", "reversal", "backport")
  two_worlds.run(with_server, worlds => {
    root = signed_in("root")
    _ = ship_backport(root)
    released = anonymous().get("/releases/1.1").text_at("notes.0.id")
    body = secret_note(kind, if kind == "change" { none } else { some(released) })
    _ = worlds.secretly(owner: root, outsiders: [anonymous()], () => post_draft(root, body))

    // What's drafted and released next mustn't count the secret, in its id or its place.
    ship(root, "2.0", "1.0", [change(root, "search")])
    ask_about_every_version(edit worlds)
  })
}

test "a customer can't tell that the original of their backport is reworded" {
  two_worlds.run(with_server, worlds => {
    root = signed_in("root")
    fix = ship_backport(root)
    _ = worlds.secretly(owner: root, outsiders: [anonymous()], () => {
      reworded = put_draft(root, fix, secret_note("change", none))
      expect reworded.status() == 200
      reworded
    })

    ask_about_every_version(edit worlds)
  })
}

test "a customer can't tell what a draft says from a later note that's of it" {
  (kind, method) = (each("backport", "reversal"), each("POST", "PUT"))
  (steps, undo_steps) = each(at_most_one_list([]))
  two_worlds.run(with_server, worlds => {
    root = signed_in("root")
    fix = ship_backport(root)
    _ = worlds.secretly(
      owner: root,
      outsiders: [anonymous()],
      () => put_draft(root, fix, secret_note("change", none)),
    )

    var id = if kind == "backport" { backport(root, "a", fix) } else { reversal(root, "a", fix) }
    body = DraftBody { kind, of: fix, title: "a", steps, undo_steps }
    saved = if method == "POST" { post_draft(root, body) } else { put_draft(root, id, body) }

    // It may be refused, but whatever is saved can be released.
    if saved.status() != 400 { id = saved.text_at("id") }
    ship(root, "2.0", if kind == "backport" { "1.0" } else { "1.1" }, [id])
    ask_about_every_version(edit worlds)
  })
}

test "a customer can't tell which draft their backport is of" {
  two_worlds.run(with_server, worlds => {
    root = signed_in("root")
    (one, other) = (change(root, "one"), change(root, "other"))
    copied = backport(root, "copy", one)
    _ = worlds.secretly(owner: root, outsiders: [anonymous()], () => {
      put_draft(root, copied, usual_draft("backport", "copy", other))
    })

    ship(root, "1.0", none, [])
    ship(root, "1.1", "1.0", [copied])
    expect correct(root, CorrectionBody { note: copied, title: "A copy" }).status() == 201
    worlds.also_get(["/corrections"])

    // The team can tell, since this draft can only be deleted if nothing refers to it.
    _ = root.delete("/drafts/{one}")
    ask_about_every_version(edit worlds)
  })
}

test "a customer can't tell that a release was refused" {
  refusal = each("already_present", "nothing_to_reverse", "parent_unreleased", "parent_needed")
  two_worlds.run(with_server, worlds => {
    root = signed_in("root")
    fix = ship_backport(root)
    search = change(root, "search")
    (parent, last): (Text?, Text) = match refusal {
      "already_present" => ("1.1", fix)
      "nothing_to_reverse" => ("1.0", reversal(root, "no fix", fix))
      "parent_unreleased" => ("1.9", fix)
      else => (none, fix)
    }

    _ = worlds.secretly(owner: root, outsiders: [anonymous()], () => {
      expect plan_version(root, "2.0", parent, [search, last]).status() == 200
      refused = release(root, "2.0")
      expect_conflict(refused, refusal)
      refused
    })

    ship(root, "1.2", "1.1", [])
    ask_about_every_version(edit worlds)
  })
}
