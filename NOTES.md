# Notes

## Rules that must always hold
"I" is a customer. Comments in src/ cite these by number.

1. I'm told of everything that I would gain or lose, once each, and of nothing else. So a fix that I
   already have, through a backport or otherwise, is never listed as new.
2. A change that was made and reversed between my two versions appears nowhere, not even as a step.
3. A reversal and its return cancel out if I skip both. If I skip the change too, I'm told of it once,
   with the steps that I'd have had if it had never been reversed. If I have it, neither gives me a step.
4. The steps are in an order that I can follow: back out of my branch, newest first, and then up
   the target's, oldest first.
5. Unreleased work never affects my answer, and I can't see it. The one exception is that a released
   note's mark is followed through any draft that it names. That draft's words and id stay hidden.
6. When a release on my way takes a change from me, my answer gives the team's own words on that, and
   the version that did it.
7. My answer is just what it would have been if every note had been published as it now reads.
8. Only a release manager publishes, and nothing that's published is lost. A note changes only by a
   release manager's correction, and I can always read what it said before, and why it changed.
9. The steps that a note inherits are current when it's released. A draft whose last save didn't
   record which lists it left out counts as having sent both.
10. If a release manager sends the plan that they reviewed, no other is released.
11. Only the admin adds a release manager, so a stolen manager's role ends with their account.
12. Once a start has added an admin, no earlier admin can do anything, and no start removes an admin
    without adding one.

## Other rules
- A version has one parent, and branches never merge. A fix reaches another branch, older or newer,
  by a note that's marked as its backport.
- Released notes are public, and one server holds one product.
- A correction keeps a note's id, version and place. A version's parent and list of notes never change.
- Corrected words change in that note alone. Notes that have copied its steps keep their copies.
- A corrected mark changes no steps. Every note whose marks lead to that one follows it, released or
  draft, and those get no record of their own.
- A correction is refused if it changes nothing, if its mark would lead back to the note, even through
  a draft, or if any released note would then not fit its history. A plan never blocks one.
- Any number of notes can follow a corrected mark, until rewriting them takes 30 s or the server's
  memory. The correction is then refused whole.
- In a correction, a field that's null counts as left out, and an `of` with no `kind` gets 400 on `kind`.
- The record of a correction shows `of` only while that names a released note, so an old record gains
  it when that draft is released. It doesn't say who made the correction.
- A draft that's bad input gets 400, even from a developer who's at their quota.
- An answer of much over 100 MB gets 507.
- A reversal or a backport can be of any note, including a draft, a backport or a reversal. Reversing
  a reversal brings the change back.
- A backport may be released before its original. Customers see only the backport's own words.
- A backport that leaves out `steps` or `undo_steps` gets a copy of its released original's each time
  it's saved, and a reversal gets them swapped. `[]` means none. A draft's steps are never copied: if
  the original is a draft that has some, the note is refused until it gives its own.
- In a draft, a list of steps that's null counts as left out.
- A note is stale only against the note that it's of, and not against that one's original.
- If both versions have a change, it has no steps, even where the backport's differ from the original's.
- A customer who has a backport of a fix that the target's branch made and reversed does lose it,
  and is told so.
- A side's *branch* is its releases after the last one that both versions share. A gained change is
  listed by the first note on the target's branch that adds it, and a lost one by the first on the
  customer's. If that branch has none, it's listed by the last shared note that adds it.
- What's gained and what's lost are each listed oldest first, by those notes.
- A *removal* is a note on the target's branch that reverses a change which the customer loses, whatever
  its kind, and with or without steps. `removals` lists all of those and no other, oldest first, in
  their own words.
- If a lost change was reversed, brought back and reversed again on that branch, each reversal is listed.
- A gained change takes the steps of the note that it's listed by. If that's a shared note, the customer
  is going back past a reversal, and gets the undo steps of the last reversal on their own branch.
- A lost change takes the steps of its last reversal on the target's branch, even if that has none.
  If there's no such reversal, it takes the undo steps of the note that it's listed by.
- A customer who stops between a reversal and its return gets only the return's steps when they go on.
  The server can't tell them from someone who once had the change.
- A note's id, which is public once it's released, shows when it was drafted.
- A note's own steps always run in the order they were written, and so do its undo steps.
- A version is released after its parent, and only the first has none. Names say nothing of order.
- A release is refused if a note adds a change that its history has, or reverses one that it lacks.
- The ids in a release's `plan` are only compared. One that's repeated or isn't a draft's gets 409
  `plan_changed`, and not 400.
- A draft is in at most one plan. While it is, only a release manager can rewrite it, and nobody can
  delete it.
- A draft that another note reverses or backports can be reworded, but not deleted or marked anew.
- A release manager who tries to add another gets 403 even if the name is taken or the password is weak.
- If a start finds that `ADMIN_NAME` is a member's, that name never adds an admin, even once the
  member is gone. A new name whose password wasn't accepted can be tried again.
- An admin comes only from the server's settings. A member can remove only a lower role, so it takes
  the admin to remove a release manager. A removed member's notes, plans and releases stay, and so do
  the members whom they added.
