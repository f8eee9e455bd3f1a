# Reviews

## 2027-01-08, at cff5759

**No bug found.**

### What I tried
- 3,000 random, shuffled histories with every type of entry, some ending on 9999-12-31, against a
  day-by-day model of my own. All 26,224 reports agreed on usable edits, "runs until", costs, fees
  due, releases, totals and breaches. The text's Fees table agreed too.
- Odd amounts, dates, cycles, names and options, and files that were cut short, doubled, in another
  encoding or the tool's own output. Each was read correctly or refused, and nothing panicked.
- Several time zones, a full disk, the largest amounts and the longest cycle.
- A 33 MB file with 52,000 transfers and 300,000 airings, which takes about 1 s.
- Through `Commercial`: a cut, a transfer and a raise on one day, refusals, and rebinding by transfer.

### For the owner to decide
Each of these follows README.md or NOTES.md, but could hurt a user. Ana's contract runs from
2026-01-01 to 2026-12-30, with a holding fee of 800. Cycle 1 is paid, and cycle 2 is due on 2026-04-02.

1. **A fee that misses its deadline, but comes within its cycle, can't be transferred.** Pay cycle 2
   on 2026-04-03, with no consent. Ana is never bound in that cycle, yet on 2026-07-10 she has 0.00
   unapplied, and a transfer of 800 to cycle 3 is refused. Money prepaid for a cycle that she sits out
   isn't unapplied either. The ticket allows a transfer of money that "came too late", which the
   program takes to mean after its cycle ended. Should a fee that bound nobody be unapplied too?
2. **`--due` leaves out everyone who is in no usable edit today.** Ben's contract starts on
   2026-02-01, and "60s" has Ana and Ben. On 2026-01-31, `--due` doesn't list his first fee, which is
   due the next day, so paying all that it lists gets him released. Likewise, if Ana's only edit is
   waiting for Ben to be rebound, the report for 2026-04-01 says that she's bound, but not that her
   fee is due the next day. Should the report show these deadlines?
3. **The money that a transfer takes can decide a release** (the open question in NOTES.md). Prepay
   1,000 each for cycles 2 and 3, transfer 200 to cycle 4, and then raise cycle 2 alone to 1,000. Ana
   is released on 2026-04-03, 200 short, while she has 200 unapplied in cycle 3. Without the transfer
   she stays bound.
4. **Some look-alike names still make two edits.** Recut "30s" to add Ben, with a zero-width space
   (U+200B) pasted after the name. The report has two rows that read "30s", and an airing of the first
   pays Ben nothing. Also accepted are "A B" beside the same name with two spaces or a no-break space,
   and Turkish "Işık" beside "IŞIK". Should these be refused?
5. **`--json` on contracts with no end is huge without `--through`,** as README.md warns. A 4 KB file
   with 30 such contracts and 10 edits of 10 performers prints 468 MB, and takes 1.2 GB of memory.
6. **In the library, signing late releases the performer.** Call `sign` on 2026-01-02 for a contract
   with no grace that began the day before, and record its fee. She's released until she consents,
   though `sign` gave no refusal.
