# Notes

## Rules that must always hold
1. An edit is usable only while everyone in it is under contract, and one that has had a cast always
   has one.
2. A performer who isn't paid a holding fee in full by its deadline is released the next day, and
   nobody who is paid on time is released, unless their contract ends before it's extended.
3. Someone who was released, or whose contract had ended, is never bound again without their recorded
   consent, however much they're paid.
4. A holding fee is credited at most once, only against airings in its own cycle, and never for more
   than the performer was really paid.
5. No payment or use fee goes missing, and no money counts toward two cycles. It moves between them
   only by a transfer, which never changes the total that anyone has been paid.
6. Paying what's quoted for an edit, or the fees due, on time, keeps it usable for as long as its
   quote says, unless it's recut or a holding fee is raised afterwards. No quote includes a fee that's
   due after its last day.
7. The fees due add up to the cost of keeping all the edits. With `--due`, everyone who is bound or
   yet to start has their next unpaid fee listed exactly once, unless it's due after `--through`.
8. An extension, new rates or a transfer change nothing in the report for any earlier date, apart
   from the count of later entries. New rates never change the fee of an airing made, or a cycle
   begun, before their `from`.

## Other rules

### Holding fees
- If a session fee covers the first cycle, it has to be recorded as that cycle's holding payment.
- A performer is still bound on the day of a deadline, even if the fee never comes. A missed holding
  fee is never a debt, even for days of grace, since not paying is how a producer lets someone go.
- A last cycle that's cut short is quoted its whole fee, even if it has one day. Its deadline is never
  after the contract ends.
- No payment is too early, even before the contract starts.
- A cycle whose fee is 0 has no deadline to miss.
- A performer is bound to the commercial as a whole, so they stay bound while they're paid, even if
  no usable edit has them. An edit with no cast is always usable.
- A performer's next fee is what's missing from their first unpaid cycle that hasn't ended. Both lists
  of `--due` are in order of deadline and then of contract.

### Rebinding
- Rebinding starts on the day that both the consent and the fee are in, and isn't backdated.
- Consent counts only while the performer is released, so not on the deadline itself, and it lapses
  with its cycle.

### Use fees
- Unapplied money isn't credited, and overpaid use fees aren't unapplied money. They show as a
  negative amount owed.
- An unpaid use fee releases nobody.
- After a breach the whole cast is still owed that day's use fees, with no credit for those who
  weren't bound.

### Extensions, rates and transfers
- A performer has one contract, which can be extended many times. A payment for a cycle that an
  extension adds is refused if it's dated before the extension.
- An extension is refused if its `ends` is before its own date, or isn't after the contract's last
  day as it then stands.
- An extension gives a last cycle that was cut short its days back, with no second fee. If it's dated
  by the contract's last day, that cycle's deadline gets its grace back too.
- After a later extension the performer is released, even with a holding fee of 0. The release dates
  from the day after the old end, unless an earlier one still stands. Money that came after its cycle
  had ended stays unapplied, even if the extension reopens that cycle.
- New rates are refused if they give neither fee, or their `from` is before their date.
- A raise can use up its cycle's overpayment. A lower fee leaves the excess unapplied, even if a
  transfer put it there. Neither moves a deadline.
- The report's rates run on past the contract's end. An entry that changes no rate adds no row, but
  its performer is still listed.
- A transfer of 0 is accepted for any cycle that hasn't ended.

### The file
- A day's new rates take effect first, in order of `from` and then of name. Its edits and extensions
  are next, then its payments and consents, then its transfers, and its airings last.
- An edit can't be cut twice on one day, nor a contract extended twice, nor a performer given two sets
  of rates with one `from`, even for different fees.
- The order of a history's entries decides only how one day's new edits, or its breaches, are listed,
  and which of a day's transfers is named if together they move too much.
- Entries dated after the report aren't counted, but a mistake in one is still refused.
- Only a rates entry reads a null `from` or fee as one that's left out. Any other null is refused.
- Names must match exactly. An unknown name, cycle or field, or a name that's twice in a cast, is
  refused.
- In look-alike names, case and spaces are Unicode's, so "ß" matches "ss", and a tab or a no-break
  space is a space. The invisible characters are its default-ignorable ones, which include emoji's
  joiners and variation selectors. A difference that README.md doesn't list makes two names, such as
  a missing accent, "pack shot" and "packshot", or "Işık" and "IŞIK".
- All of a commercial's fees and payments together must fit in a 64-bit count of cents, after each
  entry. That counts each cycle of each contract at its fee as it then stands, and a use fee when
  it's charged. A transfer adds nothing.

### The library
- `Commercial.record` takes a day's events in the order of its calls, and allows repeats. So the later
  of two calls wins, and an airing that's already recorded keeps its fee. A lower fee on a cycle's
  first day can then complete a rebinding that the performer has already consented to.
- Call `Commercial.sign` by a contract's first deadline. Any later, and a performer who has a holding
  fee starts out released, since a payment can't be backdated.
