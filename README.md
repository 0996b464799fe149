# Notes Between Two Versions
An HTTP service that publishes release notes, and tells a customer what they would gain and lose
between any two versions, with the upgrade steps in order. It allows for backports and reversals.

Developers draft notes. A release manager plans a version from drafts, on top of a parent version,
and then releases it, and can later correct a note in the open. Customers need no account.

## Running it
    stet build
    ADMIN_NAME=root ADMIN_PASSWORD='a long password' tmp/main

It listens on `HOST`:`PORT` (127.0.0.1:8080), and keeps its data in the folder `DATA` (data/). The
admin is added on the first start. In another shell:

```sh
url=http://127.0.0.1:8080
field() { sed "s/.*\"$1\":\"\([^\"]*\)\".*/\1/"; }
token=$(curl -s $url/login --json '{"name":"root","password":"a long password"}' | field token)
team() { curl -s -X "$1" "$url$2" -H "Authorization: Bearer $token" --json "$3"; echo; }
draft() { team POST /drafts "$1" | field id; }
ship() { team PUT "/plans/$1" "$2"; team POST /releases '{"version":"'$1'","plan":'"$2"'}'; }

fix=$(draft '{"kind":"change","title":"Fix the login leak"}')
copy=$(draft '{"kind":"backport","of":"'$fix'","title":"Fix the login leak in 1.x"}')
search=$(draft '{"kind":"change","title":"Search","steps":["Build the index"]}')
ship 1.0 '{"notes":[]}'
ship 1.1 '{"parent":"1.0","notes":["'$copy'"]}'
ship 2.0 '{"parent":"1.0","notes":["'$fix'","'$search'"]}'

curl -s "$url/changes?from=1.1&to=2.0"
```
The fix isn't in the answer, since 1.1 has its backport:
```json
{"from":"1.1","to":"2.0",
 "gained":[{"note":"…","version":"2.0","title":"Search","details":""}],
 "lost":[],
 "removals":[],
 "steps":[{"instruction":"Build the index","action":"apply","note":"…","version":"2.0"}]}
```

### Why something was taken away
`lost` gives a change in the words that announced it. `removals` has the notes that took it away, which
is where the team says why, and what to use instead:
```sh
drop=$(draft '{"kind":"reversal","of":"'$search'","title":"Remove Search","details":"Use filters."}')
ship 2.1 '{"parent":"2.0","notes":["'$drop'"]}'

curl -s "$url/changes?from=2.0&to=2.1"
```
```json
{"from":"2.0","to":"2.1",
 "gained":[],
 "lost":[{"note":"…","version":"2.0","title":"Search","details":""}],
 "removals":[{"note":"…","version":"2.1","title":"Remove Search","details":"Use filters."}],
 "steps":[]}
```
It has each note that reverses a lost change in the releases that the customer moves up through,
oldest first. That includes a backport of a reversal, and a note with no steps. A change that's lost
only by backing out of a release has none.

**A reversal is only listed if its change is in `lost`.** So from 1.0 to 2.1, Search appears nowhere.
Nor does a reversal whose change is back by the target, or one that the customer already has through a
backport.

### Correcting a note
A release manager sends a released note's id, a reason, and whatever should change:
```sh
team POST /corrections '{"note":"'$search'","reason":"Wrong step","steps":["Rebuild the index"]}'
```
Customers get the corrected note at once, and `GET /corrections` shows anyone what it said before. So a
correction can't take back a secret.

**Look over the notes in the reply's `related`.** They're the other released notes about the same
change, in the order that they were published. Words change in the one note alone, so a backport or a
reversal that copied a wrong step keeps it until it's corrected too. `related` doesn't list drafts,
but one that inherited the wrong step can't be released until it's saved again.

A mark (`kind` and `of`) can become any other, as long as `of` is a released note. That changes no
steps. Every note whose marks lead to this one follows it, so two changes can become one, or one two.

| Refusal | Why |
|-|-|
| 400 | Bad input, such as a `note` or an `of` that isn't a released note's id |
| 409 `unchanged` | The note already reads that way |
| 409 `circular` | Following `of` would lead back to the note |
| 409 `already_present`, `nothing_to_reverse` | A released note would then add a change that its history has, or reverse one that it lacks. The message names the first such version and note |

A plan never blocks a correction. If it no longer fits, its release is refused.

### Replacing the admin
If the admin's password is lost or stolen, restart with an `ADMIN_NAME` that hasn't been used, and a
new `ADMIN_PASSWORD`. That start adds the new admin and removes every earlier one, together, before
it serves any request. Their tokens and passwords then get 401. No request can remove an admin.

1. **Sign in as the new admin, to see that it worked.** A start that adds nobody removes nobody, and
   still serves. It logs a warning if the name is a member's or an earlier start used it, or if the
   password isn't accepted.
2. **Look over `GET /members`, and remove anyone whom you don't know.** Those whom the old admin added
   stay, and a release manager can publish. The old admin's drafts, plans and releases stay too.

If a release manager's account is stolen, the admin removes it. Look over `GET /members` then too, since
the developers whom it added stay, as do any release managers whom it added under an earlier build.

## Routes
| Who | Route | What it does |
|-|-|-|
| Anyone | `GET /changes?from=&to=` | The net changes, the removals and the steps, in any direction. Send a `+` as `%2B` |
| | `GET /releases`, `/releases/:version` | The releases, newest first, or one with all its own notes |
| | `GET /corrections` | The corrections, newest first. Each has `number`, `note`, `version`, `reason`, `corrected_at`, and the note `before` and `after`. Those have `of` only while it names a released note |
| | `POST /login` | Takes `name` and `password`, and gives a bearer `token` |
| | `GET /healthz` | Whether the server is ready |
| Developer | `POST /drafts` | Takes `kind` (`change`, `reversal` or `backport`), `of` (the id of the note that's reversed or copied), `title`, and optionally `details`, `steps` and `undo_steps` |
| | `PUT`, `DELETE /drafts/:id` | Replaces or deletes their own draft |
| | `GET /drafts`, `/drafts/:id`, `/plans`, `/plans/:version`, `/members` | Reads the team's work |
| | `POST /password`, `/logout` | The first takes `old_password` and `new_password` |
| Release manager | `PUT`, `DELETE /plans/:version` | A plan is a `parent` and its `notes`, which are drafts' ids in order |
| | `POST /releases` | Takes `version` and optionally `plan`, and publishes the saved plan. Its parent and list of notes never change |
| | `POST /corrections` | Takes `note`, `reason`, and any of `title`, `details`, `steps`, `undo_steps`, `kind` and `of`. Gives the record, and `related` |
| | `POST /members`, `DELETE /members/:id` | The first takes `name`, `password` and `role` (`developer` or `release_manager`). Only the admin adds or removes a release manager, and others get 403 |

**Send the `plan` that you reviewed with a release,** in the form that `PUT /plans/:version` takes. If
the saved plan's parent, notes or order differ, the release gets 409 `plan_changed`. Only bad input,
access, `released` and a missing plan are refused ahead of that. Left out or null, it checks nothing.
It doesn't cover a draft's words, which its author can rewrite until it's planned, and a release
manager until it's released.

A reversal or a backport that leaves out `steps` or `undo_steps` takes them from the note that it's
of. If those are still a draft's, it gets 400 and has to give its own.

A release gets 409 `stale_steps` if a note left a list out, and saving it that way again would now give
another list or be refused. `field` names the first such note, as `notes[0]`, and every other refusal
comes first. Save the note again, or give it its own list. Lists that were sent are never stale, nor
are those of a draft that was last saved by a build without this check. **A released backport never
gets its original's later steps,** so it needs a correction of its own.

A reversal and the return that follows it cancel out when both lie between the two versions, so a
customer who skips a change, its reversal and its return gets the first note's words and steps. The
server can't tell whether a change came back different, so **draft work that comes back needing other
steps as a new change.** A customer who loses a change that was reversed more than once gets only the
last reversal's steps, at that note's place, and going back gets only its undo steps. So **give each
reversal all the steps that it needs.**

A release manager can do all that a developer can, with anyone's drafts. Lists of releases,
corrections, drafts and plans take `limit` and `cursor`, which is the `next` of the page before. A page
of large notes can be shorter than its `limit`. An error has `error`, `message` and sometimes `field`.

A title or a reason has up to 200 characters, and details 8,000 bytes. Each list of steps has up to 100, of
8,000 bytes in all. A version has up to 1,000 notes. An answer that lists 100,000 notes takes about
0.3 s, or 0.4 s if each has a removal too. One of much over 100 MB gets 507, which takes about 5,000 of
the largest notes, or 4,000 that each have as large a removal. Answers for the parts of a journey don't
add up to its own: they can show a change that's later reversed, list a fix as lost and then as new, or
give a return's steps without those of the change that it brings back.

A developer who has 1,000 or more drafts of their own, planned or not, gets 409 `too_many_drafts` from
`POST /drafts`. They can still rewrite and delete. Release managers and the admin have no quota, and
nothing limits the team's total, so **full memory can still stop large answers,** with 503.

A correction takes about 10 ms among 100,000 released notes. One of a mark also rewrites each note
that follows, while other writes wait: 0.6 s for 50,000 short ones, and 9 s for 40,000 of the largest.

## What's proved
A note's *mark* is its `kind` and `of`, and says which change the note is about. A version's *history*
is every note from the first release down to it. It *has* a change if the last note there about that
change adds it. When two versions are compared, each one's *branch* is its releases after the last one
that they share. The note that *speaks for* a change is the first on that branch that adds it, or else
the last shared note that does.

**The answer** (src/summary.stet and src/upgrade.stet), for any stored releases:
- Any two released versions get an answer, and an unreleased one gets none. Working it out can't
  panic, except in looking up a release's parents and notes.
- It lists as gained each change that the target has and the start lacks, once, and no other. The
  same holds for what's lost. Each is in the published words of the note that speaks for it, and both
  lists are oldest first.
- Its removals are each note on the target's branch that reverses a lost change, and no other, oldest
  first. Each has that note's own id, version and published words.
- Each gained or lost change takes its steps from just one note, and no other change has a step.
  - A lost change takes the steps of its last reversal on the target's branch, even if that has none.
    If there's no such reversal, it takes the undo steps of the note that speaks for it.
  - A gained change takes the steps of the note that speaks for it. If both versions share that note,
    it takes the undo steps of the last reversal on the customer's branch.
- So if the target's branch introduces a change that the customer gains, they get that first note's
  item and steps, however often it was reversed and brought back.
- If the customer has a change, neither a return of it on the target's branch nor a reversal before
  that return gives them a step. The same holds on the way back to a version that has the change.
- The steps are all of those notes' steps, each note's as they were written: first the customer's
  own branch, newest first, and then the target's, oldest first.

**The stored data** (src/rules.stet and src/validity.stet), whatever requests are made:
- A backport is the same change as the note that it's of, and a reversal is its opposite. That note
  stays, and keeps its mark unless it's released and corrected. Following marks always ends at a new
  change.
- A plan lists drafts that exist, once each, and no other plan lists them.
- A release has its plan's parent and notes, in order. Those notes are published with it and no
  sooner, just as the drafts were.
- Only the first release has no parent, and every other comes after its parent.
- No released note adds a change that its history has, or reverses one that it lacks.
- When a backport or a reversal is released, each list of steps that it's recorded as leaving out is
  what its original then has.
- The plan of a new version can be released unless it would break one of those last three rules, or
  differs from a `plan` that's sent. If one is sent, the release has just that parent and those notes,
  in order (src/publishing.stet).
- No request adds a draft that takes a developer over their quota. That it's 1,000, and that just
  developers have one, is only tested.
- Nobody plans, publishes, corrects or edits a draft without passing the permission check in
  src/access.stet. Whom that check lets through is only tested: a release manager for all of those,
  and a developer just for their own unplanned drafts.
- No route removes a release, a published note or a correction's record. None changes a record, a
  note's author, or a release's parent, time or list of notes.
- A published note's words or mark change only along with a new record, which has the next number,
  the time, and the note as it was and as it became.

**A correction** (src/correcting.stet and src/correction_record.stet): if it's accepted, the note has the words
and the mark that were sent and keeps the rest, no other note's words or mark change, and the record
has the reason that was sent. The public form of a record has all of it, except an `of` that isn't a
released note's.

**A draft's words** (src/drafts.stet): the note that's made from a request has the title, details and
steps that were sent. Steps that were left out are empty, or a released note's, and never a draft's.
A list is recorded as left out just if it wasn't sent.
That it has the mark that was sent, and inherits the steps that it should, is only tested.

**Who gets in** (src/main.stet): every route needs a signed-in member, except the six that are listed
above for anyone. No route makes anyone an admin, or gives a role that isn't below its caller's. So
only the admin adds a release manager.

**From the marks to the answer** (src/promises.stet and src/privacy.stet):
- A fix that a customer has is never listed as new, through any chain of backports and reversals.
- A change that both versions have, or that neither has, is in no item, removal or step. So one that
  was made and reversed between them appears nowhere, unless the customer has a backport of it to lose.
- A change that only one of them has is listed once as gained or lost.
- If the target descends from the customer's version, everything that they lose has a removal.
- No removal is ever about a change that the customer lacks now, or will still have.
- An answer depends only on the notes in the two versions' histories: their words, and which change
  each adds or reverses. Later releases never change it, and a draft's words never affect it. A draft's
  mark does count if a released note's marks lead through that draft.
- Two servers give the same answers if they now have the same releases, published words and marks,
  including their drafts' marks, whichever corrections led there.

**Where the proofs stop:** They start from a draft as it's saved, and end at the answer before it's
written as JSON. They trust the team's marks, so a backport that's marked as a new change counts as
one. They don't cover running out of time, memory or disk, or a panic except as said above. They take
the library's word for its tables and for who is signed in. The proofs about stored data start from an
empty server, and nothing checks rows that another program saved.

**Checked by the compiler:** src/customers.stet can't read or change the store itself. It calls
`read_published`, which has no draft or plan. No route uses the permission by which a start removes an
admin. That a route's own permission covers only lower roles is the library's rule.

**Also checked on every write,** for the rows that change: that the caller has permission, that a note
does what its mark says, that a plan's drafts exist, that a release matches its plan, that what's
published stays, and that a corrected note has a true record. That notes fit their history is checked
by the routes that release and correct them.

**Only tested:**
- The JSON, the rest of accounts, the wording of refusals, and that a valid draft or plan is accepted
  and saved as it was sent.
- `GET /releases`, `/releases/:version` and `/corrections`.
- Which refusal a release gets, the note that it names, and that a note is stale just when saving it
  again would change its steps or be refused.
- That a good correction is accepted, which refusal a bad one gets and the version that it names, a
  record's `version`, and a reply's `related`. These are compared with a model's on generated
  corrections, and the answers afterward with those of a server where the notes were published as they
  now read.
- The whole server's answers, whose items, removals and steps are compared in order with a model's on
  generated histories.
- That what's gained, what's lost and the steps have the same notes as if the changes that came back
  had never been reversed.
- That a customer is sent the same bytes whether or not a note is drafted, a version is planned or a
  release is refused, and whichever draft a released note is of, or whatever that draft says. How
  long a reply takes isn't compared.
- That a release or a correction is whole or absent after a crash or a disk fault.
- That a start which adds an admin removes every earlier one, and that no other does, on generated
  sequences of starts and under crashes and disk faults.
- The largest version and its removal, corrections on a line of 3,000 versions and a chain of 3,000 of
  the largest notes, and an answer of 300 of those beside a full quota of them in 1 GB,
  which the scripts in test/ try on the built server.
