# Notes Between Two Versions
An HTTP service that publishes release notes, and tells a customer what they would gain and lose
between any two versions, with the upgrade steps in order. It allows for backports and reversals.

Developers draft notes. A release manager plans a version from drafts, on top of a parent version,
and then releases it. Customers need no account.

## Running it
    stet build
    ADMIN_NAME=root ADMIN_PASSWORD='a long password' tmp/main

It listens on `HOST`:`PORT` (127.0.0.1:8080), and keeps its data in the folder `DATA` (data/). The
admin is added on the first start. In another shell:

```sh
url=http://127.0.0.1:8080
field() { sed "s/.*\"$1\":\"\([^\"]*\)\".*/\1/"; }
token=$(curl -s $url/login --json '{"name":"root","password":"a long password"}' | field token)
team() { curl -s -X "$1" "$url$2" -H "Authorization: Bearer $token" --json "$3"; echo; }
draft() { team POST /drafts "$1" | field id; }
ship() { team PUT "/plans/$1" "$2"; team POST /releases '{"version":"'$1'"}'; }

fix=$(draft '{"kind":"change","title":"Fix the login leak"}')
copy=$(draft '{"kind":"backport","of":"'$fix'","title":"Fix the login leak in 1.x"}')
search=$(draft '{"kind":"change","title":"Search","steps":["Build the index"]}')
ship 1.0 '{"notes":[]}'
ship 1.1 '{"parent":"1.0","notes":["'$copy'"]}'
ship 2.0 '{"parent":"1.0","notes":["'$fix'","'$search'"]}'

curl -s "$url/changes?from=1.1&to=2.0"
```
The fix isn't in the answer, since 1.1 has its backport:
```json
{"from":"1.1","to":"2.0",
 "gained":[{"note":"…","version":"2.0","title":"Search","details":""}],
 "lost":[],
 "steps":[{"instruction":"Build the index","action":"apply","note":"…","version":"2.0"}]}
```

## Routes
| Who | Route | What it does |
|-|-|-|
| Anyone | `GET /changes?from=&to=` | The net changes and the steps, in any direction. Send a `+` as `%2B` |
| | `GET /releases`, `/releases/:version` | The releases, newest first, or one with all its own notes |
| | `POST /login` | Takes `name` and `password`, and gives a bearer `token` |
| | `GET /healthz` | Whether the server is ready |
| Developer | `POST /drafts` | Takes `kind` (`change`, `reversal` or `backport`), `of` (the id of the note that's reversed or copied), `title`, and optionally `details`, `steps` and `undo_steps` |
| | `PUT`, `DELETE /drafts/:id` | Replaces or deletes their own draft |
| | `GET /drafts`, `/drafts/:id`, `/plans`, `/plans/:version`, `/members` | Reads the team's work |
| | `POST /password`, `/logout` | The first takes `old_password` and `new_password` |
| Release manager | `PUT`, `DELETE /plans/:version` | A plan is a `parent` and its `notes`, which are drafts' ids in order |
| | `POST /releases` | Takes `version`, and publishes that plan for good |
| | `POST /members`, `DELETE /members/:id` | The first takes `name`, `password` and `role` (`developer` or `release_manager`) |

A release manager can do all that a developer can, with anyone's drafts. Lists of releases, drafts
and plans take `limit` and `cursor`, which is the `next` of the page before. An error has `error`,
`message` and sometimes `field`.

A title has up to 200 characters, and details 8,000 bytes. Each list of steps has up to 100, of
8,000 bytes in all. A version has up to 1,000 notes. An answer that lists 100,000 notes takes about
0.3 s. One of much over 100 MB gets 507, so ask for such a journey in parts.

## What's proved
A version *has* a change if the last note about it, from the first release down to that version,
adds it. For any stored releases:
- Any two released versions get an answer, and an unreleased one gets none.
- The answer lists as gained every change that the target has and the start lacks, and no other. So
  a fix that came by a backport isn't new. The same holds for what's lost.
- No step comes from a change that both versions have, or that neither has. So one that was made and
  reversed between them appears nowhere.
- The notes that are chosen for the lists name each change once. Those chosen for the steps deal
  once with each change that differs, each toward the target: first the customer's own branch,
  newest first, and then the target's, oldest first. Copying those notes' words into the answer, in
  that order, is only tested.
- A backport is worked out to be the same change as its original, and a reversal to be its opposite.
  Carrying that from a draft into a release is only tested.
- No route changes or removes a release or a published note.

The proofs are about calls that return, and take the store's word for its tables.

**Checked by the compiler:** customers' routes can read only what's published, and no draft or plan.

**Checked on every write:** only a release manager plans or publishes, a developer edits only their
own drafts, and a note that another refers to stays and keeps its mark.

**Only tested:** the JSON, accounts and refusals. Generated histories go through the whole server
and are compared with a model. A release is whole or absent after a crash or a disk fault, and a
customer can't tell that a version is planned. test/run.stet tries the largest version on the built
server.
