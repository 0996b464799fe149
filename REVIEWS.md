# Reviews

## 2027-01-06, at 18c0581
**No bug found.**

### What I tried, on the built server
- **Answers:** 25 random branching histories, with chains of backports and reversals through drafts, and
  1,292 attempts to correct a note's mark. The refusals, each `related`, and all 59,646 answers after a
  restart matched a model of my own.
- **Input:** odd version names, queries and text, unknown fields, and the edges of a note's limits.
- **Callers:** a stranger, a false token, a developer on another's draft and on a manager's routes, a
  repeated request and a replaced admin. Of 16 callers who planned, released or corrected the same
  thing at once, just one succeeded.
- **Size:** versions of 1,000 of the largest notes, also made of quotes and of control characters, and
  paging through large drafts and corrections. Losing 100,000 notes, each with a removal, took 0.43 s.
  507 comes where README.md says.
- **Storage:** a kill during releases lost nothing acknowledged. A linked data folder works, a second
  server on the same one is refused, and so is a journal that was cut short after a clean stop.

### For the owner to decide
I saw each of these, and each could hurt a user. The first six follow from rules in README.md or NOTES.md.

1. **A customer can gain a feature and never be told to install it.** 2.0 adds Search ("Install"), 2.1
   turns it off, and 2.2 turns it on. From 1.0 to 2.1 there are no steps, and from 2.1 to 2.2 there's
   only "turn it on". An earlier ticket accepted this, but the answer gives no warning.
2. **A change that's removed twice gets only the first removal's steps.** Go on to 2.3, which removes
   Search for good ("Export saved searches", "Uninstall"). From 2.0 to 2.3, `removals` lists both 2.1's
   note ("Back soon") and 2.3's, but the one step is 2.1's "turn it off". Nothing says to export.
3. **A backport can miss a step for good.** Draft a fix with no steps, and a backport that leaves its
   steps out. Then give the fix the step "Rotate keys", and release both. A customer who takes the
   backport never gets that step, even on moving to the fix's version. The team isn't warned.
4. **A corrected step can be published again.** Draft a backport of a released note whose step is
   "Delete data", and then correct that step. `related` is empty, and the backport is released with
   "Delete data".
5. **A draft can change between being read and being planned.** A developer rewrote its title and steps
   just before it was planned, and those were published. A manager has to read it again after planning.
6. **A draft's mark can decide an answer, though NOTES.md's rule 5 says that unreleased work never does.**
   Draft a reversal of "LDAP", and release only a backport of that draft. Customers are told that they
   lose LDAP. That looks right, and the draft's words and id stay hidden, but rule 5 doesn't allow for it.
7. **A journal that's cut short after a crash still opens.** I killed the server and cut its journal in
   half, as a bad copy might. It served 189 of 383 releases, and logged only that it dropped an
   incomplete last line. That's the store library's doing. README.md says nothing of backups.

NOTES.md's open question on `removals` still stands. For example, a customer who got a removal by a
backport with no details is never shown the original's "Use SAML instead" in any answer on their way up.

## 2027-01-06, at 2053870
**No bug found.** This review looked where the one above didn't. Item 8 comes closest to a bug.

### What I tried, on the built server
- **Older data:** random histories saved by the build at 2175c1d, after a clean stop and after a kill.
  Releases, drafts, plans and a manager's token were kept, and notes could be corrected. The old build
  then refuses to start, and loses nothing.
- **Accounts:** names that differ in case or accents, odd passwords, wrong guesses, a removed member's
  name given to another, and odd admin settings. Tokens that a logout or a new password ended stay ended
  after a kill. The log had none of the password, token or draft title that I looked for.
- **Requests:** one idempotency key used by two callers or with two bodies, `.`, `..` and escapes as
  version names, HEAD, repeated fields, and broken Unicode.
- **Reads during writes:** paging through releases and corrections while more were added skipped and
  repeated nothing. During 674 corrections of a mark with 400 followers, no answer was half corrected.
- **Load:** 64 customers at once each got an answer of 100,000 notes, the slowest in 16 s. Releases
  still went through beside 8 such customers.
- **Running out:** memory filled with drafts, at limits from 64 MB to 2 GB, and a journal that hit a
  limit on file size. The latter gave 507, kept answering, and lost no acknowledged release.

### For the owner to decide
I saw each of these. They're numbered on from the review above.

8. **One developer's drafts can cut off large answers, though NOTES.md says "Customers still get
   answers".** With `STET_MEMORY=1G`, release 1.0 with no notes, and a version on it with 300 of the
   largest. That answer is 7.7 MB, and gets 200. A developer then saves the largest drafts until 507,
   about 23,500 of them. The answer now gets 503 "low on memory", on an idle server and after a restart.
   It came back once the drafts were deleted, and `/healthz` said 200 throughout.
   - An answer of 2.6 MB still worked at 512 MB and 1 GB, but not at 128 MB or 64 MB. Those of under
     1 MB always worked.
   - At 64 MB, `POST /login` gets 503 too, so a manager with no token can't remove the drafts.
   - I don't count it as a bug, since it's the server library's way of holding off callers. But either
     drafts need a quota, or that line of NOTES.md needs a limit.
9. **Steps can tell a customer to delete data before copying it.** 5.0 adds "Old DB", whose undo step is
   "Remove old DB". 5.1 reverses it, and 5.2 brings it back. 5.3 adds "New DB" ("Copy data from old DB to
   new DB"), and 5.4 reverses "Old DB" for good. From 5.2 to 5.4, the steps are to copy and then remove.
   From 5.0 to 5.4, they're **to remove and then copy.** That follows the rule that a lost change takes
   its first reversal's steps, as item 2 does. But here both reversals have the same step, and it's the
   place that's wrong, so rule 4's "an order that I can follow" isn't met in spirit.
10. **A manager can release a plan that they never saw.** Mia plans 6.0. Another manager replaces that
    plan, with another parent and an embargoed note. Mia's `POST /releases` gets 201 and publishes theirs.
    Neither is warned, and a release can't be taken back.
11. **A note that's released by mistake can't be withdrawn.** No correction takes a note out of a version,
    so customers still gain it, whatever it's reworded to. A later reversal doesn't help those who go to
    the mistaken version. A wrong parent is for good too.
12. **An admin who was replaced under the old build is still an admin.** On the build at 2175c1d, start
    with root and then with root2. Start today's build with root2: both are admins, and root's token
    works. Starting with a third name removes both. README.md doesn't tell an operator who upgrades.
13. **Removing a stolen release manager may not shut the thief out.** A manager can add another, even
    with a name that looks like theirs (`ｍｉａ` beside `mia`). After the admin removed mia, that account
    still corrected a published step. NOTES.md says that added members stay, but `GET /members` doesn't
    show who added whom, and README.md says to look it over only after replacing an admin.
