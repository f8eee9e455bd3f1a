# Reviews

## 2027-01-08, at cff5759

**No bug found.**

### What I tried
- 3,000 random, shuffled histories with every type of entry, some ending on 9999-12-31, against a
  day-by-day model of my own. All 26,224 reports agreed on usable edits, "runs until", costs, fees
  due, releases, totals and breaches. The text's Fees table agreed too.
- Odd amounts, dates, cycles, names and options, and files that were cut short, doubled, in another
  encoding or the tool's own output. Each was read correctly or refused, and nothing panicked.
- Several time zones, a full disk, the largest amounts and the longest cycle.
- A 33 MB file with 52,000 transfers and 300,000 airings, which takes about 1 s.
- Through `Commercial`: a cut, a transfer and a raise on one day, refusals, and rebinding by transfer.

### For the owner to decide
Each of these follows README.md or NOTES.md, but could hurt a user. Ana's contract runs from
2026-01-01 to 2026-12-30, with a holding fee of 800. Cycle 1 is paid, and cycle 2 is due on 2026-04-02.

1. **A fee that misses its deadline, but comes within its cycle, can't be transferred.** Pay cycle 2
   on 2026-04-03, with no consent. Ana is never bound in that cycle, yet on 2026-07-10 she has 0.00
   unapplied, and a transfer of 800 to cycle 3 is refused. Money prepaid for a cycle that she sits out
   isn't unapplied either. The ticket allows a transfer of money that "came too late", which the
   program takes to mean after its cycle ended. Should a fee that bound nobody be unapplied too?
2. **`--due` leaves out everyone who is in no usable edit today.** Ben's contract starts on
   2026-02-01, and "60s" has Ana and Ben. On 2026-01-31, `--due` doesn't list his first fee, which is
   due the next day, so paying all that it lists gets him released. Likewise, if Ana's only edit is
   waiting for Ben to be rebound, the report for 2026-04-01 says that she's bound, but not that her
   fee is due the next day. Should the report show these deadlines?
3. **The money that a transfer takes can decide a release** (the open question in NOTES.md). Prepay
   1,000 each for cycles 2 and 3, transfer 200 to cycle 4, and then raise cycle 2 alone to 1,000. Ana
   is released on 2026-04-03, 200 short, while she has 200 unapplied in cycle 3. Without the transfer
   she stays bound.
4. **Some look-alike names still make two edits.** Recut "30s" to add Ben, with a zero-width space
   (U+200B) pasted after the name. The report has two rows that read "30s", and an airing of the first
   pays Ben nothing. Also accepted are "A B" beside the same name with two spaces or a no-break space,
   and Turkish "Işık" beside "IŞIK". Should these be refused?
5. **`--json` on contracts with no end is huge without `--through`,** as README.md warns. A 4 KB file
   with 30 such contracts and 10 edits of 10 performers prints 468 MB, and takes 1.2 GB of memory.
6. **In the library, signing late releases the performer.** Call `sign` on 2026-01-02 for a contract
   with no grace that began the day before, and record its fee. She's released until she consents,
   though `sign` gave no refusal.

## 2027-01-08, a second review, at 23bd03a

**No bug found.**

### What I tried
- 2,000 random, shuffled histories against a day-by-day model of my own, for what the first review
  didn't list: each cycle's row, the rows of rates, what rebinding needs, the order of fees and the
  edits that they name, later entries, and the text's other tables. All 8,000 reports agreed. The
  dates were in the year 1, around 1970, and over the ends of February 2028 and 2100.
- 6,000 of those files with one bad entry: a transfer a cent too large or to a cycle that had ended,
  or a cycle that didn't exist yet. Each was refused, whatever the report's date.
- Names with line breaks, terminal escapes, direction overrides and wide characters. Fields that were
  repeated, null, or from another type of entry. Links, a folder, odd file names and a slow pipe.
- A cast of 5,000 aired daily for ten years, 200,000 breaches, and a century of weekly transfers. The
  slowest took about 2 s.
- In the library: writing a dossier and a report as JSON and reading them back, and recording more
  on what `as_of` returns. That differed from the file only in the order of one day's events (case 7).

### For the owner to decide
These too follow README.md or NOTES.md, and Ana's contract is as above, with a use fee of 300.

7. **A recut on the day of an airing wipes out the breach and the use fee.** Ana is released on
   2026-04-03, and "30s", with Ana and Ben, airs that morning. That's a breach, and she's owed 300.
   Recut it without her that afternoon, and the report has no breach and owes her 0.00. Her consent
   and fee on that day remove the breach too. `Commercial.record` keeps it. Should a file be able to
   say that the airing came first?
8. **A quote can ask for a fee that the edit doesn't need.** Give Ana 10 days of grace, and put her in
   "30s" with Ben, who has no holding fee and whose contract ends on 2026-04-05. On 2026-03-01, "runs
   until" and "to keep until" are both 2026-04-05, yet it costs 800.00. `--due` lists that fee for
   2026-04-12, a week after the edit expires, and a missed fee is never a debt. Should a quote leave
   out a fee that falls due after its last day?
9. **Repeating an unchanged fee cancels an agreed raise.** On 2026-01-05, raise the holding fee to
   1,200 from 2026-10-01. On 2026-02-01, enter a use fee of 350 along with the current holding fee of
   800. The raise is gone from the Rates section, with no warning, and `--due` asks 800 for cycle 4.
   The ticket on rates gives this rule. Should the report show a step that was replaced?
10. **A mistyped year makes a late fee an early one.** Date cycle 2's payment 2025-04-10, for
    2026-04-10. Ana stays bound with no consent, though the payment is dated almost nine months
    before her contract starts. Should the report point out such a payment?
11. **A recut with an empty cast makes an edit usable for ever.** Recut Ana's "30s" with `"cast": []`
    on 2026-02-01, as an export with a blank cell might. An airing on 2026-05-01, after her release, is
    no breach and pays nobody. Should emptying a cast be refused?

NOTES.md's "A field that's null is one that's left out" holds only for the rates entry that its line
is about. A null `grace_days`, `cycle_days` or `history` is refused, with a clear message.
