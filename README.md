# holdfee

Actors in a commercial are paid a recurring holding fee, which keeps it usable and keeps them out of
rivals' ads. Given the contracts and the history of edits, payments and airings, this library says
which edits may still run, who is still bound, and what keeping each edit alive would cost. A small
command drives it.

## The command

    stet build
    tmp/main examples/rooftop.json --on 2026-10-01

That prints [examples/rooftop.txt](examples/rooftop.txt), which begins:

    Fizz Cola: Rooftop, as of 2026-10-01

    Usable edits
      edit    runs until  to keep until     costs  bound
      30s     2026-11-30  2027-05-30     2,800.00  Ana, Cy
      bumper  2026-12-05  2027-08-29     1,800.00  Cy
      Keeping them all costs 3,400.00, with each fee counted once.

"Runs until" is an edit's last usable day if nothing more is paid. Its cost is the unpaid holding fees
that are due by its "to keep until" day, which is when the first of its cast's contracts ends.

- `--on DATE` is the report's date, which is today by default.
- `--through DATE` ends each quote by that date, so it has only the fees that are due by then.
- `--due` lists each fee that makes up the cost of keeping all the edits, by deadline, with the edits
  that need it. Under "Next fees that no quote includes", it then gives the next unpaid fee of anyone
  else who is bound or yet to start, with all the edits that they're in, unless it's due after
  `--through`. No cost includes those. In the JSON, the two lists are `due` and `other_due`.
- `--json` prints JSON, which also lists each fee with its deadline, and each cycle's credit.

If contracts have no end, use `--due` and `--json` with `--through`, or they list every fee until the
year 9999.

With no file, it reads standard input. It exits with 1 for a mistake in the file, 2 for a bad option
or a file that can't be read, and 3 if output was lost.

## The file

One JSON file, such as [examples/rooftop.json](examples/rooftop.json), has a commercial's `title`,
`contracts` and `history`. Dates are written as 2026-06-01, and amounts have at most two decimals.

| A contract's field | Meaning |
|-|-|
| `performer` | Their name |
| `starts`, `ends` | The contract's first and last days. Cycle 1 begins on `starts` |
| `holding_fee` | The fee for each cycle, due on its first day |
| `use_fee` | The fee for each airing of an edit that they're in |
| `cycle_days` | A cycle's length, 91 days by default |
| `grace_days` | How many days after its cycle's first day a fee is still on time, 0 by default |

The history's entries may be in any order. Each has a `date` and a `type`:

| `type` | Other fields | Meaning |
|-|-|-|
| `edit` | `name`, `cast` | A new edit, or a new cast for an existing one |
| `holding_payment` | `performer`, `cycle`, `amount` | All or part of one cycle's holding fee |
| `transfer` | `performer`, `cycle`, `amount` | Some of their unapplied money, moved to one cycle's holding fee |
| `airing` | `edit` | One airing |
| `use_payment` | `performer`, `amount` | A payment of use fees |
| `consent` | `performer` | A released performer agrees to be bound again |
| `extension` | `performer`, `ends` | From this date, their contract ends on a later day |
| `rates` | `performer`, `from`, `holding_fee`, `use_fee` | New fees, from `from` on. That's `date` by default, and either fee may be left out |

Entries have no time of day, and a day's airings count after its other entries. So a recut or a consent
also covers an airing that came earlier that day, which can hide a breach or a use fee. If the airing
came first, date the recut or the consent the next day, or give the new cut its own name.

An edit may have no cast, as a pack shot does. But one that has had a cast can't be recut with nobody
in it, so give a castless cut its own name.

A performer whose fee isn't paid in full by its deadline is released the next day. To bind them
again takes their consent and the current cycle's fee.

Change a contract in the file only to correct a mistake, since that changes past reports. To extend
one, add an entry:

    {"date": "2027-01-15", "type": "extension", "performer": "Ana", "ends": "2027-06-30"}

If that's dated by the contract's last day, whoever was bound stays bound. If it's any later, the
performer has been free, and is shown as released. Binding them again then takes the current cycle's
fee, and a consent that's dated on or after the extension.

To change a performer's fees, add an entry with the date on which they were agreed:

    {"date": "2026-06-01", "type": "rates", "performer": "Ana", "from": "2026-07-02", "holding_fee": 1000, "use_fee": 350}

An airing costs that day's use fee, and a cycle's holding fee is the rate on its first day. So a cycle
under way keeps its fee, but a raise can leave a prepaid cycle short. For each fee that it gives, a
later agreement replaces the older ones from its `from` on. The report's Rates section, and `rates` in
the JSON, show each change for the performers who have such an entry.

**Leave out a fee that isn't changing.** Repeating it cancels its agreed later steps, such as a raise
that's still to come, and there's no warning.

Money that was overpaid, came after its cycle had ended or was left by a cut is shown as unapplied. A
fee that misses its deadline but comes within its cycle isn't, even if the performer stays released.
To keep unapplied money as another cycle's fee, add an entry:

    {"date": "2026-03-20", "type": "transfer", "performer": "Ana", "cycle": 2, "amount": 800}

That much then counts toward the cycle, just as a holding payment with that date would. "Unapplied"
falls, and "holding paid" stays as it was. The cycle can't have ended, and the amount can't be more
than the performer has unapplied, or than the cycle lacks, once that day's rates, extensions and
payments are in. Money that came after its cycle had ended is taken first, and then the earliest
cycle's excess. A later raise can't use what has been taken.

Two edits, or two performers, can't have names that look alike, such as "30s" and "30S ". That's if
they differ only in case, in spaces at either end, in the kind or number of spaces between words, in
invisible characters or in how an accent is encoded. [NOTES.md](NOTES.md) has the finer rules.

## The library

Every module in src/ but main.stet is the library, and none of them reads files or the clock.
src/proving/ is there only for the proofs.

- `Report.of(Dossier.parse(bytes), date)` gives all that the command prints, as data.
- `Dossier.as_of(date)` folds a history into a `Commercial`, which has `is_usable` and `is_bound`.
- To keep one up to date yourself, call its `sign`, `record` and `advance_to`, as
  [examples/library.stet](examples/library.stet) does.
- `upkeep.quote` prices one edit, and `upkeep.cost_of_all` prices them all. `upkeep.fees_due` lists
  the fees in that price, and `upkeep.other_fees_due` the next fees that it leaves out. `Report.of`
  gives both with `lists_due: true`.
- `quote` and `Report.of` list each fee. With `lists_fees: false`, `fees` is none, the costs are the
  same, and a long contract takes no longer than a short one.

## What's proved, and what's tested

### Proved

**From a file's entries, in any order.** These hold for every file that's accepted, as
`Dossier.as_of` works it out. They're proved to reach the report's edits and each performer's
standing, release date and totals. The rest of a performer's row is only tested.

- The report has each edit that was made by its date. It calls one usable exactly when all of its
  latest cast are within their contracts and not released. It lists as bound just those who are.
- A contract ends on the latest day that it, or an extension dated by the report, gives. Its first
  day, cycle length and grace stay as they were signed.
- A fee's rate on any day comes from the latest-dated entry so far that gives that fee and whose
  `from` has come, or else from the contract. Among entries of one date, the latest `from` wins. A
  cycle's holding fee is the rate on its first day.
- New rates change no rate before their `from`, so a cycle that began before it keeps its fee.
- A performer is released the day after a missed deadline. If their contract is extended only after
  it has ended, they're released from the day after that end. Nothing else releases them.
- Anyone whose fees, with any raises, were all paid on time is bound throughout their contract, unless
  it was extended after it had ended. Transferred money counts as paid on the transfer's date, and no
  longer counts for the cycle that it left.
- A released performer is bound again exactly when the current cycle's fee is paid in full and they
  have consented. The consent must be dated in that cycle, and not before the release or an extension
  that came after the contract had ended. Without it, no payment, transfer or new rate rebinds them.
- Once a contract's last day is over, its performer is never bound again without a later consent.
- An extension, new rates or a transfer change nobody's contract, rates, standing, release date or
  payments on an earlier date.
- Every payment dated by the report counts once, for the performer that it names. What was sent for a
  cycle before it ended, with any transfers in or out, counts toward its fee as that now stands, and
  any excess is unapplied. What came after it ended stays unapplied until it's transferred, even if an
  extension reopens that cycle.
- A transfer changes nobody's total of holding payments or of use payments, on any date. It first
  takes money that came after its cycle had ended, and then the earliest cycle's excess. Money moves
  in no other way, and a performer's cycles never count more than they were paid.

**Of the library, one call at a time.** The report is made by these calls. That a file's airings add
up to its use fees and breaches is only tested.

- Each cycle's credit is the smaller of what was paid toward its holding fee and its use fees. So no
  fee is credited twice or in another cycle. A performer is owed their use fees, less those credits
  and their use payments.
- An airing is charged once to each of the edit's cast, at that day's use fee. It goes in the current
  cycle if they're bound, and gets no credit if they aren't. It adds a breach exactly when the edit
  isn't usable. New rates leave what was charged alone.
- An event changes only the account of the performer that it names, or of the cast that it airs.
- A transfer lowers the performer's unapplied money by its amount, and pays that much of its cycle's
  fee. It leaves no other cycle shorter, and adds nothing toward the limit on money.
- `sign` refuses only a second contract, a look-alike name, or money that's too large to add up.
- `record` refuses only:
  - an unknown name or cycle, a look-alike name, or a name that's twice in a cast
  - a recut that leaves nobody in an edit that had a cast
  - an extension that ends before today, or no later than its contract
  - rates that have no fee, or start before today
  - a transfer to a cycle that has ended, or of more than is unapplied or than the cycle lacks
  - money that's too large to add up.
- A refusal changes nothing.
- An edit that has had a cast always has one.
- No two performers, and no two edits, have names that look alike. Which names do is only tested.
- No performer's totals can overflow. Code that changes an `Account` directly has to prove that
  there's room, and that a transfer is allowed, as `Commercial` does.

**Of costs.** A quote is the price of keeping one edit. Only an edit that's usable on the report's
date has one. So the costs leave out a performer who is in no usable edit, such as one whose contract
starts tomorrow, and only their next fee is listed.

- A quote lists what's unpaid for each of its cast's cycles, from the current one to the last one
  that's due by its last day, once each and with the right deadline. It has no fee that's due later.
  Its cost is their sum, even if it's asked not to list them. "Runs until", "to keep until" and the
  day that the edit expires are exact.
- The fees due are just those that some quote needs, once each and with the right amount and
  deadline. They add up to the cost of keeping all the edits.
- Everyone who is bound or yet to start has their next unpaid fee listed exactly once, with the right
  amount and deadline, unless it's due after `--through`. It's among the fees due if a quote needs it,
  and otherwise among the next fees that no quote includes. That list has nothing else.
- Paying a quote's fees, or the fees due, by their deadlines and in any order, keeps the edit usable
  through the quote's last day. That holds whatever else is recorded, unless the edit is recut or the
  fee of a cycle that's due by that day is raised.

### Only tested

Against a separate day-by-day model, which checks every field of the report:

- That a dossier's airings come after the same day's other entries, and that they add up to the use
  fees and breaches in the report. The proofs follow one airing at a time.
- The names and date in a breach. The order of the fees due and of the next fees, and the edits that
  each one names.
- A performer's row, apart from their standing, release date and totals: their contract's dates,
  their cycles, their rows of rates, and what rebinding needs. The count of later entries too.
- That a valid dossier is accepted, and that one with a transfer that's too large or too late isn't.
  The proofs about dossiers don't say when one is refused.

On random histories: that an extension, new rates or a transfer leave the rest of an earlier report
alone too, apart from the count of later entries, and that new rates leave the use fees before their
`from` alone.

By examples: reading the file, refusing two cuts of an edit, two extensions of a contract or two rates
entries with one `from` on one day, the text and the JSON, the command's options and exit codes, that
a quote's fees are in order of deadline, that long contracts don't slow the text report, and that a
quote's cost and the cost of all the edits don't overflow on the largest amounts that are accepted.

### Checked as it runs

The command refuses a `--through` that's before the report's date. In the library, such a `horizon`
panics. Any sum that isn't proved to fit is checked, so it would panic and not give a wrong figure.
