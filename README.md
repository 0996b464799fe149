# Notes Between Two Versions
This is an HTTP service that publishes one product's release notes. A customer names the version that
they have and the one that they want, and is told what they would gain, what they would lose, and the
upgrade steps in order. A fix that they already have through a backport isn't listed as new, and work
that was made and reversed in between doesn't appear at all.

Developers draft notes. A release manager plans a version from those drafts, releases it, and can later
correct a note in the open. What's released is public, so customers need no account.

## Running it
    stet build
    ADMIN_NAME=root ADMIN_PASSWORD='a long password' tmp/main

It listens on `HOST`:`PORT` (127.0.0.1:8080), and keeps its data in the folder `DATA` (data/). The
admin is added on the first start. In another shell, this releases three versions and compares two:

```sh
url=http://127.0.0.1:8080
field() { sed "s/.*\"$1\":\"\([^\"]*\)\".*/\1/"; }
token=$(curl -s $url/login --json '{"name":"root","password":"a long password"}' | field token)
team() { curl -s -X "$1" "$url$2" -H "Authorization: Bearer $token" --json "$3"; echo; }
draft() { team POST /drafts "$1" | field id; }
ship() { team PUT "/plans/$1" "$2"; team POST /releases '{"version":"'$1'","plan":'"$2"'}'; }

fix=$(draft '{"kind":"change","title":"Fix the login leak"}')
copy=$(draft '{"kind":"backport","of":"'$fix'","title":"Fix the login leak in 1.x"}')
search=$(draft '{"kind":"change","title":"Search","steps":["Build the index"]}')
ship 1.0 '{"notes":[]}'
ship 1.1 '{"parent":"1.0","notes":["'$copy'"]}'
ship 2.0 '{"parent":"1.0","notes":["'$fix'","'$search'"]}'

curl -s "$url/changes?from=1.1&to=2.0"
```
Each `ship` prints its plan and its release, and the last command prints this answer, on one line. The fix
isn't in it, since 1.1 has its backport:
```json
{"from":"1.1","to":"2.0",
 "gained":[{"note":"…","version":"2.0","title":"Search","details":""}],
 "lost":[],
 "removals":[],
 "steps":[{"instruction":"Build the index","action":"apply","note":"…","version":"2.0"}]}
```

## Reading an answer
`gained` and `lost` list the changes that differ, oldest first, in the words that announced them. `steps`
backs the customer out of their own branch and then takes them up the target's, with each note's steps
in the order that they were written. An answer can go in any direction, including back to an older
version.

`removals` has the notes that took a lost change away, which is where the team says why, and what to use
instead:
```sh
drop=$(draft '{"kind":"reversal","of":"'$search'","title":"Remove Search","details":"Use filters."}')
ship 2.1 '{"parent":"2.0","notes":["'$drop'"]}'

curl -s "$url/changes?from=2.0&to=2.1"
```
```json
{"from":"2.0","to":"2.1",
 "gained":[],
 "lost":[{"note":"…","version":"2.0","title":"Search","details":""}],
 "removals":[{"note":"…","version":"2.1","title":"Remove Search","details":"Use filters."}],
 "steps":[]}
```
It lists each note that reverses a lost change in the releases that the customer moves up through, oldest
first, even if that note is a backport or has no steps. **A reversal is only listed if its change is in
`lost`.** So from 1.0 to 2.1, Search appears nowhere. A customer who had a backport of Search would lose
it, and be told so.

Ask about the whole journey at once, because the answers for its parts don't add up to its own. They can
show a change that's later reversed, list a fix as lost and then as new, or give the steps that bring a
change back without those that first installed it.

## Drafting a note
A note's *mark* is its `kind` and `of`, and says which change the note is about.

| `kind` | What the note does |
|-|-|
| `change` | It adds a new change, and has no `of`. |
| `backport` | It does the same as the note that it's `of`, on another branch, which may be older or newer. |
| `reversal` | It does the opposite of the note that it's `of`. Reversing a reversal brings the change back. |

`of` can name any note, including a draft. So a backport can be released before its original, and
customers then see only the backport's own words. A draft that another note is `of` can be reworded, but
not deleted or marked anew.

`steps` are what a customer does on receiving the note, and `undo_steps` on going back to be without it.
A backport that leaves a list out inherits a copy of its original's each time that it's saved, and a
reversal inherits the opposite list. Send `[]` to have none. A draft's steps are never copied, so if the
original is a draft that has some, the note gets 400 and has to give its own.

- **Draft work that comes back needing other steps as a new change.** A customer who skips a change, its
  reversal and its return gets the first note's words and steps.
- **Give each reversal all the steps that it needs.** If a change is reversed more than once, customers
  get only the last reversal's steps, or its undo steps if they go back.
- **Correct a released backport too if its original's steps change,** since it keeps its own copy.

## Releasing a version
A plan is a parent version and a list of drafts. Every version but the first has one parent, which has
to be released before it. Branches never merge, and a version's name says nothing about its order. A
draft can be in only one plan. While it is, only a release manager can rewrite it, and nobody can
delete it.

**A release can't be withdrawn, and a wrong parent is for good.** No correction takes a note out of a
version, and a later reversal doesn't help those who move to the mistaken one. So before you release:

1. **Read the drafts again after you plan them.** An author can rewrite a draft until it's planned, so it
   may have changed since you read it. A release manager can rewrite it until it's released.
2. **Send the `plan` that you reviewed with the release,** as the example does. That covers the parent,
   the notes and their order, but not the notes' words. If it's left out or null, nothing is compared.

After bad input and access, a release is refused for the first of these that applies:

| Refusal | Why |
|-|-|
| 409 `released` | The version has been released already. |
| 404 | The version has no plan. |
| 409 `plan_changed` | The saved plan differs from the one that was sent. |
| 409 `parent_unreleased`, `parent_needed` | Its parent hasn't been released, or it has none and isn't the first. |
| 409 `already_present`, `nothing_to_reverse` | A note adds a change that its branch has, or reverses one that it lacks. |
| 409 `stale_steps` | A note inherited a list of steps, and saving it again would now give another list or be refused. Save it again, or give it its own list. |

In the last two rows, `field` names the first such note, as in `notes[0]`.

## Correcting a note
A release manager sends a released note's id, a reason, and whatever should change:
```sh
team POST /corrections '{"note":"'$search'","reason":"Wrong step","steps":["Rebuild the index"]}'
```
The note keeps its id, its version and its place. Customers get the new words at once, and
`GET /corrections` shows anyone what it said before. So a correction can't take back a secret.

**Look over the notes in the reply's `related`.** They're the other released notes about the same
change, in the order that they were published. Words change in the one note alone, so a backport or a
reversal that copied a wrong step keeps it until it's corrected too. `related` doesn't list drafts,
but one that inherited the wrong step can't be released until it's saved again.

A mark (`kind` and `of`) can become any other, as long as `of` is a released note. That changes no
steps. Every note whose marks lead to this one follows it, so two changes can become one, or one two.

| Refusal | Why |
|-|-|
| 400 | The input is bad, as when `note` or `of` isn't a released note's id. |
| 409 `unchanged` | The note already reads that way. |
| 409 `circular` | Following `of` would lead back to the note, even through a draft. |
| 409 `already_present`, `nothing_to_reverse` | A released note would then add a change that its branch has, or reverse one that it lacks. The message names the first such version and note. |

A plan never blocks a correction. If it no longer fits, its release is refused.

## Routes
A release manager can do all that a developer can, with anyone's drafts, and the admin all that a release
manager can. An error has `error`, `message` and sometimes `field`.

| Who | Route | What it does |
|-|-|-|
| Anyone | `GET /changes?from=&to=` | The answer for two released versions. Send a `+` as `%2B` |
| | `GET /releases`, `/releases/:version` | The releases, newest first, or one with all its own notes |
| | `GET /corrections` | The corrections, newest first. Each has `number`, `note`, `version`, `reason`, `corrected_at`, and the note `before` and `after`. Those have `of` only while it names a released note |
| | `POST /login` | Takes `name` and `password`, and gives a bearer `token` |
| | `GET /healthz` | Whether the server is ready |
| Developer | `POST /drafts` | Takes `kind` (`change`, `reversal` or `backport`), `of` (the id of the note that's reversed or copied), `title`, and optionally `details`, `steps` and `undo_steps` |
| | `PUT`, `DELETE /drafts/:id` | Replaces or deletes their own draft |
| | `GET /drafts`, `/drafts/:id`, `/plans`, `/plans/:version`, `/members` | Reads the team's work |
| | `POST /password`, `/logout` | The first takes `old_password` and `new_password` |
| Release manager | `PUT`, `DELETE /plans/:version` | A plan is a `parent` and its `notes`, which are drafts' ids in order |
| | `POST /releases` | Takes `version` and optionally `plan`, and publishes the saved plan |
| | `POST /corrections` | Takes `note`, `reason`, and any of `title`, `details`, `steps`, `undo_steps`, `kind` and `of`. Gives the record, and `related` |
| | `POST /members`, `DELETE /members/:id` | The first takes `name`, `password` and `role` (`developer` or `release_manager`). Only the admin adds or removes a release manager, and others get 403 |

The lists of releases, corrections, drafts and plans come in pages. They take a `limit` from 1 to 200, and
a `cursor`, which is the `next` of the page before. A page of large notes can be shorter than its `limit`.

## Limits
- A title or a reason has up to 200 characters, and details up to 8,000 bytes. Each list of steps has up
  to 100 steps, of 8,000 bytes in all. A version has up to 1,000 notes.
- A developer who has 1,000 drafts, planned or not, gets 409 `too_many_drafts` for another, and can still
  rewrite and delete. Release managers and the admin have no quota, and nothing limits the team's total,
  so **full memory can still stop large answers,** with 503.
- An answer that lists 100,000 notes takes about 0.3 s, or 0.4 s if each has a removal too. One of much
  over 100 MB gets 507, which takes about 5,000 of the largest notes, or 4,000 that each have as large a
  removal.
- A correction takes about 10 ms among 100,000 released notes. One of a mark also rewrites each note that
  follows it, while other writes wait. That takes 0.6 s for 50,000 short notes, and 9 s for 40,000 of the
  largest.

## Looking after a server
### Backups and upgrades
**A journal that's cut short after a crash still opens, with releases missing.** The journal is the file
in `DATA` that records each change. If the server was killed or is still running, a bad copy of it looks
just like a crash, and the log says only that an incomplete line was removed. After a clean stop, the
server refuses a journal that's cut short. So to back up safely:

1. Stop the server with Ctrl-C or SIGTERM, and wait for it to exit. If it had crashed, first start it and
   stop it again.
2. Copy the whole `DATA` folder, as with `cp -a data backup`, and then start the server again.
3. Try a spare copy of the backup by starting a server on it, with another `PORT`. Check that
   `GET /releases` and `GET /corrections` begin with the newest ones.

To restore a backup, stop the server and put the copy in place of the whole `DATA` folder.

**Back up before you upgrade.** An older build can refuse data that this one has written, and then the
backup is your way back.

### Members and stolen accounts
The admin comes only from the server's settings, and a member can add or remove only a lower role. A
removed member's notes, plans and releases stay, and so do the members whom they added.

If a release manager's account is stolen, the admin removes it. Then look over `GET /members` for anyone
whom the thief added. Under an earlier build, that could include another release manager.

If the admin's password is lost or stolen, restart with an `ADMIN_NAME` that hasn't been used, and a
new `ADMIN_PASSWORD`. That start adds the new admin and removes every earlier one, together, before
it serves any request. Their tokens and passwords then get 401.

1. **Sign in as the new admin, to see that it worked.** A start that adds nobody removes nobody, and
   still serves. It logs a warning if the name is a member's or an earlier start used it, or if the
   password isn't accepted.
2. **Look over `GET /members`, and remove anyone whom you don't know.** A release manager whom the old
   admin added can still publish.

**Data from a build that didn't remove earlier admins can still have several,** until a start adds
another. If `GET /members` shows more than one, replace the admin as above.

## What's proved and what's tested
`stet prove` shows that each statement in the next four lists holds for every input, and
`stet test --scripts` tries the rest on examples.

A version *has* a change if the last note about that change, from the first release down to that version,
adds it.

### What a customer is told
These are proved in src/promises.stet, src/privacy.stet, src/summary.stet and src/upgrade.stet.
- Any two released versions get an answer, and an unreleased one gets none.
- A change that only one of the two versions has is listed once, as gained or lost, and takes its steps
  from one note.
- A change that both have, or that neither has, is in no item, removal or step. So a fix that a customer
  has is never listed as new, through any chain of backports and reversals.
- The removals are just the notes on the way up that reverse a lost change. If the target descends from
  the customer's version, everything that they lose has one.
- A customer who skips a change, its reversal and its return gets the first note's words and steps. One
  who has the change gets no step from the reversal or the return.
- Each item and step comes from the note that [NOTES.md](NOTES.md) names for it, in that note's published
  words, and in the order that's described above.
- Later releases never change an answer, and a draft's words never affect one. A draft's mark counts only
  if a released note's marks lead through it.
- An answer depends on how the notes now read, and not on which corrections led there.

### What's stored
These hold whatever requests are made, and are proved in src/rules.stet and src/validity.stet. Most of
the rules there are also checked on every write.
- A backport is about the same change as its original, and a reversal does the opposite. The original
  stays, and only a correction can change its mark. Marks never lead in a circle.
- A plan lists drafts that exist, once each, and no other plan lists them.
- A release has its plan's parent and notes, and comes after that parent. Its notes are published with it
  and no sooner, just as they were drafted.
- No released note adds a change that's already there, or reverses one that isn't.
- When a note is released, each list of steps that it's recorded as inheriting matches its original's.
- No release, published note or record of a correction is ever removed. A record never changes, and nor
  does a note's author, or a release's parent, time or list of notes.
- A published note's words or mark change only along with a new record of what it was and what it became.

### What a request does
These are proved in src/drafts.stet, src/publishing.stet, src/correcting.stet and
src/correction_record.stet.
- The note that's made from a request has the words that were sent, and records which lists were left
  out. It never inherits a draft's steps. That it has the mark that was sent, and inherits the right
  list, is only tested.
- A valid request to release a version succeeds just if none of the refusals above applies. If a `plan` is
  sent, no other is released.
- If a correction is accepted, the note has the words and the mark that were sent, and keeps the rest. No
  other note's words or mark change, and the record has the reason that was sent.
- The public form of a record has all of it, except an `of` that isn't a released note's id.

### Who may do what
These are proved in src/main.stet and src/rules.stet.
- Every route needs a signed-in member, except the six that are listed above for anyone.
- No route gives a role that isn't below its caller's, so only the admin adds a release manager.
- Nobody plans, publishes, corrects or edits a draft without passing the permission check in
  src/access.stet. Whom that check lets through is only tested.
- No request adds a draft that takes a developer over their quota. That the quota is 1,000, and that just
  developers have one, is only tested.

The compiler also checks that customers' routes can't read a draft or a plan, and that no route uses the
permission by which a start removes an admin.

### Where the proofs stop
They trust the team's marks, so a backport that's marked as a new change counts as one. They start from a
draft as it's saved, and end at the answer before it's written as JSON. They assume that the data began
empty and was written only by these routes, and they take the library's word for its tables and for who is
signed in. They don't cover running out of time, memory or disk. Nor do they rule out a panic, except in
working out an answer from releases and notes that have been looked up.

### What's only tested
- The JSON, the pages of lists, `GET /releases` and `/corrections`, and the rest of accounts are tried on
  examples. So are which refusal a request gets, its wording, and that a good draft or plan is saved.
- A note is stale just when saving it again would change its steps or be refused.
- On generated histories, the whole server's answers match those of a simple model. A change that came
  back gives the same items and steps as if it had never been reversed.
- On generated corrections, a model agrees on which are accepted, on each refusal, and on a reply's
  `version` and `related`.
- A customer is sent the same bytes whether or not there's unreleased work, and whatever it says. How long
  a reply takes isn't compared.
- A release or a correction is whole or absent after a crash or a disk fault.
- A start that adds an admin removes every earlier one, and no other start does, even under crashes and
  disk faults.
- The scripts in test/ run the built server with the largest version, a line of 3,000 versions, a chain of
  3,000 of the largest notes, and a full quota of drafts in 1 GB of memory.
