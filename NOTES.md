# Notes

## Rules that must always hold
"I" is a customer. Comments in src/ cite these by number.

1. I'm told of everything that I would gain or lose, once each, and of nothing else. So a fix that I
   already have, through a backport or otherwise, is never listed as new.
2. A change that was made and reversed between my two versions appears nowhere, not even as a step.
3. A reversal and its return cancel out if I skip both. If I skip the change too, I'm told of it once,
   with the steps that I'd have had if it had never been reversed. If I have it, neither gives me a step.
4. The steps are in an order that I can follow: back out of my branch, newest first, and then up
   the target's, oldest first.
5. Unreleased work never affects my answer, and I can't see it. The one exception is that a released
   note's mark is followed through any draft that it names. That draft's words and id stay hidden.
6. When a release on my way takes a change from me, my answer gives the team's own words on that, and
   the version that did it.
7. My answer is just what it would have been if every note had been published as it now reads.
8. Only a release manager publishes, and nothing that's published is lost. A note changes only by a
   release manager's correction, and I can always read what it said before, and why it changed.
9. The steps that a note inherits are current when it's released. A draft whose last save didn't
   record which lists it left out counts as having sent both.
10. If a release manager sends the plan that they reviewed, no other is released.
11. Only the admin adds a release manager, so a stolen manager's role ends with their account.
12. Once a start has added an admin, no earlier admin can do anything, and no start removes an admin
    without adding one.

## Other rules
README.md and SPEC.md give the rest.

### Which note an answer uses
- A side's *branch* is its releases after the last one that both versions share. A change is listed by
  its *speaker*. For a gained change, that's the first note on the target's branch that adds it, and for a
  lost one the first on the customer's. If that branch has none, it's the last shared note that adds it.
- A gained change takes its speaker's steps. If that's a shared note, the customer is going back past a
  reversal, and gets the undo steps of the last reversal on their own branch.
- A lost change takes the steps of its last reversal on the target's branch, at that note's place, even if
  it has none. If there's no such reversal, it takes its speaker's undo steps.

### Requests
- In a draft, a list of steps that's null counts as left out. So does any field that a correction could
  leave out. A correction with an `of` and no `kind` gets 400 on `kind`.
- A draft that's bad input gets 400, even from a developer who's at their quota.
- A note is stale only against the note that it's of, and not against that one's original.
- The ids in a release's `plan` are only compared. One that's repeated or isn't a draft's gets 409
  `plan_changed`, and not 400.
- Any number of notes can follow a corrected mark, and they get no record of their own. If rewriting them
  takes 30 s or the server's memory, the correction is refused whole.

### What's public
- The record of a correction doesn't say who made it.
- A note's id shows when it was drafted.

### Members
- A release manager who tries to add another gets 403 even if the name is taken or the password is weak.
- If a start finds that `ADMIN_NAME` is a member's, that name never adds an admin, even once the
  member is gone. A new name whose password wasn't accepted can be tried again.
