# Notes

## Open questions about the spec
- **What does "credited at most once" limit?** We treat a cycle's use fees as one bill, and credit
  that cycle's holding fee against it once. So one fee can offset several airings, up to its amount.
  The other reading is that it offsets only the first airing.
- **Does an unpaid use fee release a performer?** We say no. Only an unpaid holding fee does, and
  use fees are reported as owed, since the spec gives them no deadline.
- **What does rebinding cost?** We ask for consent and the fee of the current cycle. Cycles that the
  performer sat out aren't owed, and there's no penalty, though some union contracts have one.
- **How long does consent last?** We count it only if it's dated while the performer is released,
  and only until that cycle ends, since by then they may have signed with a rival.

## Rules that must always hold
1. An edit is usable only while everyone in it is under contract.
2. A performer who isn't paid a holding fee in full by its deadline is released the next day, and
   nobody who is paid on time is released.
3. A late payment never rebinds a released performer without their recorded consent.
4. A holding fee is credited at most once, and only against airings in its own cycle.
5. Nobody is short-changed: a credit is never more than the performer was really paid, and no
   payment or use fee goes missing.
6. Paying what's quoted for an edit, on time, keeps it usable for as long as the quote says.
