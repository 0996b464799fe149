# Reviews

## 2027-01-06, at 18c0581
**No bug found.**

### What I tried, on the built server
- **Answers:** 25 random branching histories, with chains of backports and reversals through drafts, and
  1,292 attempts to correct a note's mark. The refusals, each `related`, and all 59,646 answers after a
  restart matched a model of my own.
- **Input:** odd version names, queries and text, unknown fields, and the edges of a note's limits.
- **Callers:** a stranger, a false token, a developer on another's draft and on a manager's routes, a
  repeated request and a replaced admin. Of 16 callers who planned, released or corrected the same
  thing at once, just one succeeded.
- **Size:** versions of 1,000 of the largest notes, also made of quotes and of control characters, and
  paging through large drafts and corrections. Losing 100,000 notes, each with a removal, took 0.43 s.
  507 comes where README.md says.
- **Storage:** a kill during releases lost nothing acknowledged. A linked data folder works, a second
  server on the same one is refused, and so is a journal that was cut short after a clean stop.

### For the owner to decide
I saw each of these, and each could hurt a user. The first six follow from rules in README.md or NOTES.md.

1. **A customer can gain a feature and never be told to install it.** 2.0 adds Search ("Install"), 2.1
   turns it off, and 2.2 turns it on. From 1.0 to 2.1 there are no steps, and from 2.1 to 2.2 there's
   only "turn it on". An earlier ticket accepted this, but the answer gives no warning.
2. **A change that's removed twice gets only the first removal's steps.** Go on to 2.3, which removes
   Search for good ("Export saved searches", "Uninstall"). From 2.0 to 2.3, `removals` lists both 2.1's
   note ("Back soon") and 2.3's, but the one step is 2.1's "turn it off". Nothing says to export.
3. **A backport can miss a step for good.** Draft a fix with no steps, and a backport that leaves its
   steps out. Then give the fix the step "Rotate keys", and release both. A customer who takes the
   backport never gets that step, even on moving to the fix's version. The team isn't warned.
4. **A corrected step can be published again.** Draft a backport of a released note whose step is
   "Delete data", and then correct that step. `related` is empty, and the backport is released with
   "Delete data".
5. **A draft can change between being read and being planned.** A developer rewrote its title and steps
   just before it was planned, and those were published. A manager has to read it again after planning.
6. **A draft's mark can decide an answer, though NOTES.md's rule 5 says that unreleased work never does.**
   Draft a reversal of "LDAP", and release only a backport of that draft. Customers are told that they
   lose LDAP. That looks right, and the draft's words and id stay hidden, but rule 5 doesn't allow for it.
7. **A journal that's cut short after a crash still opens.** I killed the server and cut its journal in
   half, as a bad copy might. It served 189 of 383 releases, and logged only that it dropped an
   incomplete last line. That's the store library's doing. README.md says nothing of backups.

NOTES.md's open question on `removals` still stands. For example, a customer who got a removal by a
backport with no details is never shown the original's "Use SAML instead" in any answer on their way up.
