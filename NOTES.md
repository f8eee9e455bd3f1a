# Notes

## Rules that must always hold
1. An edit is usable only while everyone in it is under contract.
2. A performer who isn't paid a holding fee in full by its deadline is released the next day, and
   nobody who is paid on time is released, unless their contract ends before it's extended.
3. A late payment never rebinds a released performer without their recorded consent.
4. A holding fee is credited at most once, and only against airings in its own cycle.
5. Nobody is short-changed: a credit is never more than the performer was really paid, and no
   payment or use fee goes missing.
6. Paying what's quoted for an edit, or the fees due, on time, keeps it usable for as long as its
   quote says, unless it's recut or a holding fee is raised afterwards.
7. An extension, new rates or a transfer change nothing in the report for any earlier date, apart
   from the count of later entries.
8. Someone who was released, or whose contract had ended, is never bound again without their
   recorded consent.
9. New rates never change the fee of an airing made, or a cycle begun, before their `from`.
10. The fees due add up to the cost of keeping all the edits.
11. A transfer never changes the total that anyone has been paid.
12. Money moves between cycles only by a transfer, and never counts toward two of them.
13. No quote includes a fee that's due after its last day.
14. With `--due`, everyone who is bound or yet to start has their next unpaid fee listed exactly once,
    unless it's due after `--through`.
15. An edit that has had a cast always has one.

## Other rules
- The first cycle is like any other. If a session fee covers it, record that as its holding payment.
- A performer is still bound on the day of a deadline, even if the fee never comes. A missed holding
  fee is never a debt, even for days of grace, since not paying is how a producer lets someone go.
- A last cycle that's cut short is quoted its whole fee, even if it has one day. Its deadline is never
  after the contract ends.
- A holding fee may be paid in parts, and no payment is too early, even before the contract starts.
  Money beyond the fee as it now stands, or sent after its cycle has ended, is shown as unapplied. It
  isn't credited while it's unapplied.
- A raise can use up what no transfer has taken of its cycle's overpayment, or leave a prepaid cycle
  short, with the same deadline. A cut leaves the excess unapplied, even if a transfer put it there.
- A transfer counts as a holding payment on its date. So it isn't consent, and doesn't undo a missed
  deadline. A transfer of 0 is accepted for any cycle that hasn't ended.
- A transfer is checked against the fees and the contract as they stand on its date. Overpaid use fees
  aren't unapplied money.
- One holding fee offsets all of its cycle's airings, up to its amount. A part payment is credited
  too, since the performer did get it.
- An unpaid use fee releases nobody.
- A cycle whose fee is 0 has no deadline to miss.
- Rebinding costs the current cycle's fee, and no more. It starts on the day that both the consent
  and the fee are in, and isn't backdated.
- Consent counts only while the performer is released, so not on the deadline itself, and it lapses
  with its cycle.
- Airing an unusable edit is listed as a breach, and the whole cast is still owed use fees. Those who
  weren't under contract that day are owed theirs with no credit.
- Use fees owed are negative if a performer has been overpaid.
- A performer is bound to the commercial as a whole, so they stay bound while they're paid, even if
  no usable edit has them. An edit with no cast is always usable.
- An unusable edit has no quote. The report says what rebinding each released performer needs.
- A performer's next fee is what's missing from their first unpaid cycle that hasn't ended. The next
  fees are in order of deadline and then of contract, as the fees due are.
- In a dossier, a day's new rates take effect first, in order of `from` and then of name. Its edits
  and extensions are next, then its payments and consents, then its transfers, and its airings last.
  An edit can't be cut twice on one day, nor a contract extended twice, nor a performer given two sets
  of rates with one `from`, even for different fees.
  `Commercial.record` has none of these rules, and takes events in the order of its calls. So there
  the later of two calls wins, and an airing that's already recorded keeps its fee.
- Call `Commercial.sign` by a contract's first deadline. Any later, and a performer who has a holding
  fee starts out released, since a payment can't be backdated.
- The order of a history's entries decides only how one day's new edits, or its breaches, are listed,
  and which of a day's transfers is named if together they move too much.
- Entries dated after the report aren't counted, but a mistake in one is still refused.
- A performer has one contract, which can be extended many times. An extension counts for nothing
  until its date, so a payment for a cycle that it adds is refused if it's dated earlier.
- An extension keeps the rates, cycle length and grace, and the cycles run on from `starts`. A last
  cycle that was cut short gets its days back, with no second fee.
- An extension that's dated by the contract's last day binds and releases nobody. A deadline that the
  old end cut short gets its grace back.
- After a later extension the performer is released, even with a holding fee of 0. The release dates
  from the day after the old end, unless an earlier one still stands. Only a consent that's dated on
  or after the extension counts, and the extension itself isn't one.
- After an extension, earlier breaches stay breaches, with no credit, and money that came after its
  cycle had ended stays unapplied until it's transferred.
- An extension is refused if its `ends` is before its own date, or isn't after the contract's last
  day as it then stands.
- New rates count for nothing until their date. A fee's rate on a day comes from the latest-dated
  entry that gives that fee and whose `from` has come, or else from the contract.
- An airing costs that day's use fee, bound or not. A cycle's holding fee is the rate on its first
  day, also for rebinding, and if an extension reopens or adds the cycle later.
- New rates aren't consent, and extend nothing. A cut on a cycle's first day can complete a rebinding
  that the performer has already consented to, which only `Commercial.record` can bring about.
- New rates are refused if they give neither fee, or their `from` is before their date.
- Only a rates entry reads a null `from` or fee as one that's left out. Any other null is refused.
- The report's rates run on past the contract's end. An entry that changes no rate adds no row, but
  its performer is still listed.
- Names must match exactly. An unknown name, cycle or field, or a name that's twice in a cast, is
  refused.
- In look-alike names, case and spaces are Unicode's, so "ß" matches "ss", and a tab or a no-break
  space is a space. The invisible characters are its default-ignorable ones, which include emoji's
  joiners and variation selectors. A difference that README.md doesn't list makes two names, such as
  a missing accent, "pack shot" and "packshot", or "Işık" and "IŞIK".
- All of a commercial's fees and payments together must fit in a 64-bit count of cents, after each
  entry. That counts each cycle of each contract at its fee as it then stands, and a use fee when
  it's charged. A transfer adds nothing.
