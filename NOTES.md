# Notes

## Open questions
- **Do branches ever merge?** The spec only says "branching", so a version has one parent. A fix
  reaches another branch, older or newer, by a note that's marked as its backport.
- **Are release notes public?** The spec gives customers no accounts, so anyone who can reach the
  server may read what's released. One server holds one team's product.
- **May a published note be corrected?** Here it can't be, so that an answer never changes under a
  customer who is halfway through it. A typo stays, and so does a backport that was wrongly marked
  as a new change.

## Rules that must always hold
1. A fix that I already have, through a backport or otherwise, is never listed as new.
2. A change that was made and reversed between my two versions appears nowhere, not even as a step.
3. I'm told of everything that I would gain or lose, once each.
4. The steps are in an order that I can follow: back out of my branch, newest first, and then up
   the target's, oldest first.
5. Unreleased work never affects my answer, and I can't see it.
6. Only a release manager publishes, and what's published is never changed or lost.
