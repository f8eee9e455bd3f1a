# Notes

## Open questions about the spec
- **Should extending a contract be a dated event?** Today you change its `ends`, and the history is
  read as if the contract had always been that long. So a breach after the old end disappears. If
  the old end cut a deadline short, a fee that was late can also become on time, which binds a
  released performer with no consent on record. A dated extension would keep both.
- **Is a holding fee owed for days on which a performer was held?** We say no. With 30 days of grace
  they can be held and aired for 31 days, then released, and be owed only use fees. Likewise a
  365-day contract has a fifth cycle of one day: its whole fee is quoted, but the edit runs to the
  end without it. The alternative is to report such a fee as a debt.
- **Are names that look alike the same name?** We say no. A recut of "30s" that's typed "30s " or
  "30S" makes a second edit, so the first stays usable with its old cast, and its airings pay nobody
  who was added. The alternative is to refuse names that differ only in case or outer spaces.
- **What does "credited at most once" limit?** We treat a cycle's use fees as one bill, and credit
  that cycle's holding fee against it once. So one fee can offset several airings, up to its amount.
  The other reading is that it offsets only the first airing.
- **Does an unpaid use fee release a performer?** We say no. Only an unpaid holding fee does, and
  use fees are reported as owed, since the spec gives them no deadline.
- **What does rebinding cost?** We ask for consent and the fee of the current cycle. Cycles that the
  performer sat out aren't owed, and there's no penalty, though some union contracts have one.
- **How long does consent last?** We count it only if it's dated while the performer is released,
  and only until that cycle ends, since by then they may have signed with a rival. So one that's
  given on the deadline itself, for a fee that will be late, doesn't count.

## Rules that must always hold
1. An edit is usable only while everyone in it is under contract.
2. A performer who isn't paid a holding fee in full by its deadline is released the next day, and
   nobody who is paid on time is released.
3. A late payment never rebinds a released performer without their recorded consent.
4. A holding fee is credited at most once, and only against airings in its own cycle.
5. Nobody is short-changed: a credit is never more than the performer was really paid, and no
   payment or use fee goes missing.
6. Paying what's quoted for an edit, on time, keeps it usable for as long as the quote says.

## Other rules
- The first cycle is like any other. If a session fee covers it, record that as its holding payment.
- A performer is still bound on the day of a deadline, even if the fee never comes. A missed holding
  fee isn't reported as a debt, since not paying is how a producer lets someone go.
- A last cycle that's cut short costs the whole fee, and its deadline is never after the contract ends.
- A holding fee may be paid early or in parts. Money beyond the fee, or sent after its cycle has
  ended, is shown as unapplied. It's never credited or moved to another cycle.
- A part payment is credited too, since the performer did get it.
- A contract with a holding fee of 0 never lapses.
- Rebinding starts on the day that both the consent and the fee are in, and isn't backdated. Consent
  from a performer who isn't released has no effect.
- Airing an unusable edit is listed as a breach, and the whole cast is still owed use fees. Those who
  weren't under contract that day are owed theirs with no credit.
- Use fees owed are negative if a performer has been overpaid.
- A performer is bound to the commercial as a whole, so they stay bound while they're paid, even if
  no usable edit has them. An edit with no cast is always usable.
- An unusable edit has no quote. The report says what rebinding each released performer needs.
- In a dossier, a day's edits take effect first and its airings last, and an edit can't be cut twice
  on one day. `Commercial.record` has neither rule, and takes events in the order of its calls.
- Call `Commercial.sign` by a contract's first deadline. Any later, and a performer who has a holding
  fee starts out released, since a payment can't be backdated.
- The order of a history's entries decides only how one day's new edits, or its breaches, are listed.
- Entries dated after the report aren't counted, but a mistake in one is still refused.
- A performer has one contract. To extend it, change its `ends`, which also changes past reports.
- Names must match exactly. An unknown name, cycle or field, or a name that's twice in a cast, is
  refused.
- All of a commercial's fees and payments together must fit in a 64-bit count of cents.
