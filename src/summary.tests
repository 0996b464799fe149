// What a customer is told about why things were taken away.
import json
import server/scenarios { Reply, TestClient, anonymous, kill, start }
import ./scenes {
  CorrectionBody, DraftBody, backport, change, changes, correct, hire, listed, remark, reversal,
  rows, save_draft, ship, with_server,
}

with scenarios

// The ids of some of the notes below.
data RetiredFeatures { xml: Text, search: Text, no_ldap: Text, old_no_ldap: Text, xml_again: Text }

// 1.0 - 2.0 - 2.1 - 2.2 - 2.3
//    \- 1.1
//
// 1.0 has XML export and LDAP login, and 2.0 adds search. 2.1 removes LDAP, as does 1.1. 2.2
// removes XML, and 2.3 brings it back.
fn ship_retired_features(mia: TestClient) -> RetiredFeatures {
  xml = save_draft(mia, DraftBody { title: "XML export" })
  ldap = save_draft(mia, DraftBody { title: "LDAP login" })
  search = save_draft(mia, DraftBody { title: "Search" })
  ship(mia, "1.0", none, [xml, ldap])
  ship(mia, "2.0", "1.0", [search])
  no_ldap = save_draft(mia, DraftBody {
    kind: "reversal",
    of: ldap,
    title: "Remove LDAP login",
    details: "Use SAML instead.",
    steps: ["Move users to SAML"],
  })

  ship(mia, "2.1", "2.0", [no_ldap])
  no_xml = save_draft(mia, DraftBody { kind: "reversal", of: xml, title: "Remove XML export" })
  ship(mia, "2.2", "2.1", [no_xml])
  xml_again =
    save_draft(mia, DraftBody { kind: "reversal", of: no_xml, title: "Bring back XML export" })
  ship(mia, "2.3", "2.2", [xml_again])
  old_no_ldap = save_draft(mia, DraftBody {
    kind: "backport",
    of: no_ldap,
    title: "Remove LDAP login from 1.x",
  })

  ship(mia, "1.1", "1.0", [old_no_ldap])
  RetiredFeatures { xml, search, no_ldap, old_no_ldap, xml_again }
}

fn removed(from: Str, to: Str) -> List<Text> {
  rows(changes(from, to), "removals", ["version", "title"])
}

test "a customer who loses a change is given the note that removed it, after what's lost" {
  with_server(() => {
    ids = ship_retired_features(hire("mia", "release_manager"))
    reply = changes("1.0", "2.1")
    expect listed(reply, "gained", "title") == ["Search"]
    expect listed(reply, "lost", "title") == ["LDAP login"]
    expect listed(reply, "steps", "instruction") == ["Move users to SAML"]

    item = json.object()
      .put("note", ids.no_ldap)
      .put("version", "2.1")
      .put("title", "Remove LDAP login")
      .put("details", "Use SAML instead.")
      .finish()
    expect reply.contains("\"lost\":{reply.json_at("lost")},\"removals\":[{item}],\"steps\":")
  })
}

test "removals come oldest first, with or without steps" {
  with_server(() => {
    _ = ship_retired_features(hire("mia", "release_manager"))
    expect listed(changes("1.0", "2.2"), "lost", "title") == ["XML export", "LDAP login"]
    expect removed("1.0", "2.2") == ["2.1 Remove LDAP login", "2.2 Remove XML export"]
    expect removed("2.1", "2.2") == ["2.2 Remove XML export"]
  })
}

test "a backport of a reversal is a removal, in its own words" {
  with_server(() => {
    ids = ship_retired_features(hire("mia", "release_manager"))
    reply = changes("2.0", "1.1")
    expect listed(reply, "lost", "title") == ["LDAP login", "Search"]
    expect removed("2.0", "1.1") == ["1.1 Remove LDAP login from 1.x"]
    expect reply.text_at("removals.0.note") == ids.old_no_ldap
    expect reply.text_at("removals.0.details") == ""
  })
}

test "a return isn't a removal, and the releases that a customer backs out of give none" {
  with_server(() => {
    _ = ship_retired_features(hire("mia", "release_manager"))
    expect listed(changes("2.2", "2.3"), "gained", "title") == ["Bring back XML export"]
    for (from, to) in [
      ("2.2", "2.3"),
      ("1.0", "2.0"),
      ("2.1", "2.1"),
      ("2.2", "1.0"),
      ("1.1", "2.0"),
      ("2.3", "2.2"),
    ] {
      expect changes(from, to).json_at("removals") == "[]"
    }
  })
}

test "a removal is shown as it now reads" {
  with_server(() => {
    mia = hire("mia", "release_manager")
    ids = ship_retired_features(mia)
    expect correct(mia, CorrectionBody { note: ids.no_ldap, details: "Use SAML or OIDC instead." })
        .status()
      == 201
    expect listed(changes("1.0", "2.1"), "removals", "details") == ["Use SAML or OIDC instead."]
    expect listed(changes("1.0", "1.1"), "removals", "details") == [""]

    // A corrected mark can make a removal, or unmake one.
    drop_search = change(mia, "Drop Search")
    ship(mia, "3.0", "2.3", [drop_search])
    expect remark(mia, drop_search, "reversal", ids.search).status() == 201
    expect removed("2.3", "3.0") == ["3.0 Drop Search"]
    expect correct(mia, CorrectionBody { note: drop_search, kind: "change" }).status() == 201
    expect removed("2.3", "3.0") == []
  })
}

test "a release's removals are in its own order, and outlast a restart" {
  with_server(() => {
    mia = hire("mia", "release_manager")
    ids = ship_retired_features(mia)
    drop_search =
      save_draft(mia, DraftBody { kind: "reversal", of: ids.search, title: "Drop Search" })
    drop_xml =
      save_draft(mia, DraftBody { kind: "reversal", of: ids.xml, title: "Drop XML export" })
    ship(mia, "2.0.1", "2.0", [drop_search, drop_xml])
    reply = changes("2.0", "2.0.1")
    expect listed(reply, "lost", "title") == ["XML export", "Search"]
    expect listed(reply, "removals", "title") == ["Drop Search", "Drop XML export"]

    kill()
    start([])
    expect changes("2.0", "2.0.1").body == reply.body
  })
}

test "a change that was made and reversed on the way has no removal, unless I have its backport" {
  with_server(() => {
    mia = hire("mia", "release_manager")
    ids = ship_retired_features(mia)
    ship(mia, "2.0.1", "2.0", [reversal(mia, "Drop Search", ids.search)])
    ship(mia, "1.0.1", "1.0", [backport(mia, "Search for 1.0", ids.search)])
    expect changes("1.0", "2.0.1").json_at("removals") == "[]"
    expect not changes("1.0", "2.0.1").contains("Search")
    expect removed("1.0.1", "2.0.1") == ["2.0.1 Drop Search"]
  })
}

test "a removal isn't listed if it's reversed on the way, or if I already have it" {
  with_server(() => {
    _ = ship_retired_features(hire("mia", "release_manager"))
    expect removed("1.0", "2.3") == ["2.1 Remove LDAP login"]
    expect removed("2.1", "2.3") == []
    expect removed("1.1", "2.2") == ["2.2 Remove XML export"]
    expect removed("2.1", "1.1") == []
  })
}

test "a change that's taken from me twice has both removals, and is lost once" {
  with_server(() => {
    mia = hire("mia", "release_manager")
    ids = ship_retired_features(mia)
    ship(mia, "2.4", "2.3", [reversal(mia, "Retire XML export", ids.xml_again)])
    expect listed(changes("2.1", "2.4"), "lost", "title") == ["XML export"]
    expect removed("2.1", "2.4") == ["2.2 Remove XML export", "2.4 Retire XML export"]
    expect removed("2.2", "2.4") == []
  })
}

test "a removal that's a backport of a draft shows nothing of that draft" {
  with_server(() => {
    mia = hire("mia", "release_manager")
    ids = ship_retired_features(mia)
    secret = reversal(mia, "secret", ids.search)
    ship(mia, "2.0.1", "2.0", [backport(mia, "Drop Search", secret)])
    reply = changes("2.0", "2.0.1")
    expect listed(reply, "removals", "title") == ["Drop Search"]
    expect not reply.contains("secret") and not reply.contains(secret)
  })
}
