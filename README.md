# holdfee

Actors in a commercial are paid a recurring holding fee, which keeps the commercial usable and keeps
them out of rivals' ads. Given their contracts and a history of payments and airings, this library
says which versions of the commercial may still run, who is still under contract, and what keeping
each version would cost. A small command drives it.

## How it works

- An **edit** is one version of the commercial, such as the 30-second one, with its own cast.
- A performer's contract is divided into **cycles**, usually of 91 days. Each cycle has a **holding
  fee**. Its **deadline** is the cycle's first day, plus any days of grace.
- A performer is **bound** while their contract runs and their fees are paid on time. If a fee isn't
  paid in full by its deadline, they're **released** the next day. Binding them again takes their
  consent and the current cycle's fee.
- An edit is **usable** only while everyone in it is bound. Airing one that isn't is a **breach**.
- Each airing earns everyone in the edit a **use fee**. What was paid of a cycle's holding fee offsets
  the use fees that they earn while bound in that same cycle, and that offset is the **credit**. With
  a holding fee of 800, three airings at 300 leave 100 to pay.
- A **quote** is the price of keeping a usable edit until the first of its cast's contracts ends. It's
  the sum of their unpaid holding fees that are due by that day.

## Running it

[examples/rooftop.json](examples/rooftop.json) describes a commercial with three performers and three
edits. Build the command, and ask for its report on October 1:

    stet build
    tmp/main examples/rooftop.json --on 2026-10-01

That prints:

    Fizz Cola: Rooftop, as of 2026-10-01

    Usable edits
      edit    runs until  to keep until     costs  bound
      30s     2026-11-30  2027-05-30     2,800.00  Ana, Cy
      bumper  2026-12-05  2027-08-29     1,800.00  Cy
      Keeping them all costs 3,400.00, with each fee counted once.

    Unusable edits
      edit  not under contract  bound
      60s   Ben                 Ana, Cy

    Performers
      Ana  bound, in cycle 2 of a contract that ends on 2027-05-30
      Ben  released on 2026-09-01; rebinding needs consent by 2026-11-29
      Cy   bound, in cycle 2 of a contract that ends on 2027-08-29

    Fees
      performer  holding paid  unapplied  use fees  credited  use paid  use owed
      Ana            1,600.00       0.00  1,200.00  1,100.00    100.00      0.00
      Ben            1,600.00       0.00    600.00    300.00      0.00    300.00
      Cy             1,200.00       0.00    502.00    502.00      0.00      0.00

    Airings that weren't allowed
      2026-09-12  60s  not under contract: Ben

    Not counted: 1 later entry.

"Runs until" is an edit's last usable day if nothing more is paid, and the next two columns are its
quote. Ben's second fee came ten days late, so he was released and "60s" can't run. His consent on
October 20 is the later entry that isn't counted yet.

- `--on DATE` sets the report's date, which is today by default.
- `--through DATE` ends each quote by that date, so it has only the fees that are due by then.
- `--due` lists the fees that make up the cost of keeping all the edits, by deadline, with the edits
  that need each one. A second list, headed "Next fees that no quote includes", has the other fees.
  Those are the next unpaid fee of anyone else who is bound or yet to start, unless it's due after
  `--through`. Each names all of its performer's edits, and no cost includes them.
- `--json` prints JSON, which also has each quote's fees and each cycle's credit. There the two lists
  of `--due` are called `due` and `other_due`.

**If contracts have no end,** use `--due` and `--json` with `--through`, or they list every fee until
the year 9999.

With no file, the command reads standard input. It exits with 1 for a mistake in the file, with 2 for
a bad option or a file that can't be read, and with 3 if output was lost.

## Writing the file

One JSON file has a commercial's `title`, `contracts` and `history`. Dates are written as 2026-06-01,
and amounts have at most two decimals.

| A contract's field | Meaning |
|-|-|
| `performer` | Their name |
| `starts`, `ends` | The contract's first and last days. Cycle 1 begins on `starts` |
| `holding_fee` | The fee for each cycle |
| `use_fee` | The fee for each airing of an edit that they're in |
| `cycle_days` | A cycle's length, 91 days by default |
| `grace_days` | How many days after its cycle's first day a fee is still on time, 0 by default |

The history's entries may be in any order. Each has a `date` and a `type`:

| `type` | Other fields | Meaning |
|-|-|-|
| `edit` | `name`, `cast` | A new edit, or a recut, which gives an existing one a new cast |
| `holding_payment` | `performer`, `cycle`, `amount` | All or part of one cycle's holding fee |
| `airing` | `edit` | One airing |
| `use_payment` | `performer`, `amount` | A payment of use fees |
| `consent` | `performer` | A released performer agrees to be bound again |
| `extension` | `performer`, `ends` | From this date, their contract ends on a later day |
| `rates` | `performer`, `from`, `holding_fee`, `use_fee` | New fees, from `from` on. That's `date` by default, and either fee may be left out |
| `transfer` | `performer`, `cycle`, `amount` | Money that paid for no cycle, moved to this cycle's holding fee |

**A day's airings count after its other entries,** since entries have no time of day. So a recut or a
consent also covers an airing that came earlier that day, which can hide a breach or a use fee. If the
airing came first, date the recut or the consent the next day, or give the new cut its own name.

An edit may have no cast, as a pack shot does. But one that has had a cast can't be recut with nobody
in it, so give a castless cut its own name.

Two edits, or two performers, can't have names that look alike, such as "30s" and "30S ". Names look
alike if they differ only in case, in spaces at either end, in the kind or number of spaces between
words, in invisible characters or in how an accent is encoded.

Change a contract in the file only to correct a mistake, since that changes past reports. For any
other change, add one of the entries below. [NOTES.md](NOTES.md) has the finer rules.

### Extending a contract

    {"date": "2027-01-15", "type": "extension", "performer": "Ana", "ends": "2027-06-30"}

The contract's cycles run on to the new end, on the same terms. If the extension is dated by the
contract's last day, it binds and releases nobody. If it's any later, the performer has been free, and
is shown as released. Binding them again then takes the current cycle's fee, and a consent that's
dated on or after the extension.

### Changing a performer's fees

    {"date": "2026-06-01", "type": "rates", "performer": "Ana", "from": "2026-07-02", "holding_fee": 1000, "use_fee": 350}

The date is the day on which the new fees were agreed. An airing costs that day's use fee, and a
cycle's holding fee is the rate on its first day. So a cycle under way keeps its fee, but a raise can
leave a prepaid cycle short. For each fee that it gives, a later agreement replaces the older ones from
its `from` on. The report's Rates section, and `rates` in the JSON, show each change for the performers
who have such an entry.

**Leave out a fee that isn't changing.** Repeating it cancels its agreed later steps, such as a raise
that's still to come, and there's no warning.

### Moving unapplied money

Money is **unapplied** if it's more than its cycle's fee as that now stands, or if it came after its
cycle had ended. A fee that misses its deadline but comes within its cycle isn't unapplied, even if the
performer stays released. A transfer keeps unapplied money as another cycle's fee:

    {"date": "2026-03-20", "type": "transfer", "performer": "Ana", "cycle": 2, "amount": 800}

That much then counts toward the cycle, just as a holding payment with that date would. The cycle can't
have ended, and the amount can't be more than the performer has unapplied, or than the cycle lacks,
once that day's rates, extensions and payments are in. Money that came after its cycle had ended is
taken first, and then the earliest cycle's excess. A later raise can't use what has been taken.

## Using the library

The modules in src/, apart from main.stet, are the library, and none of them reads files or the clock.
They call the file a dossier, and an edit a version.

- `Report.of(Dossier.parse(bytes), date)` gives all that the command prints, as data.
- `Dossier.as_of(date)` folds a history into a `Commercial`, which has `is_usable` and `is_bound`.
- To keep one up to date yourself, call its `sign`, `record` and `advance_to`, as
  [examples/library.stet](examples/library.stet) does.
- `upkeep.quote` prices one edit, and `upkeep.cost_of_all` prices them all. `upkeep.fees_due` and
  `upkeep.other_fees_due` give the two lists of `--due`, and so does `Report.of` with
  `lists_due: true`.
- `quote` and `Report.of` list each quote's fees. With `lists_fees: false`, `fees` is none, the costs
  are the same, and a long contract takes no longer than a short one.

## What's proved, and what's only tested

`stet prove` checks the proofs, whose definitions and lemmas are in src/proving/. `stet test --scripts`
runs the tests.

**These are proved of every file that's accepted,** in whatever order its entries are listed:

- The report has each edit made so far, and calls it usable exactly when all of its latest cast are
  bound.
- A performer is released exactly when they miss a deadline, or their contract is extended only after
  it has ended. They're bound again exactly when they have the current cycle's whole fee, and have
  consented in that cycle, since their release and any late extension. Money alone never does it.
- Each contract's end and each fee are what the extensions and the rates above make them.
- Every payment counts once, for the performer that it names. Money moves between cycles only by a
  transfer, in the order given above, and that changes nobody's total.
- A later entry changes nobody's contract, rates, release or payments on an earlier date.

**These are proved of each call of the library,** and the report is made by those calls:

- An airing is charged once to each of its cast, and is a breach exactly when its edit isn't usable.
- A cycle's credit is the smaller of what was paid toward its holding fee and its use fees, so no fee
  is credited twice or in another cycle.
- A quote has just the unpaid fees that are due by its last day, once each, and its cost and dates are
  exact. The fees due are just those that some quote needs, and add up to the cost of all the edits.
- The two lists of `--due` have the next fee of everyone who is bound or yet to start exactly once,
  unless it's due after `--through`.
- Paying a quote, or the fees due, on time keeps the edit usable through the quote's last day, unless
  the edit is recut or the fee of a cycle that's due by that day is raised.
- `sign` and `record` refuse only what these pages rule out, and a refusal changes nothing. No edit
  loses its whole cast, no two edits or performers have names that look alike, and no performer's
  totals overflow.

**The rest is only tested.** A separate day-by-day model, in src/model/, checks that a file's airings
add up to the report's use fees and breaches, and that a valid file is accepted. It also checks the
names in a breach, the order of the two lists and the edits that they name, the count of later entries,
and each performer's contract dates, cycles, rows of rates and needs for rebinding. Random histories
check that an extension, new rates or a transfer leave the rest of an earlier report alone.

Examples test reading the file, which names look alike, the refusal of a day's repeated entries, the
order of a quote's fees, the text, the JSON, the options and the exit codes. They also test that long
contracts don't slow the text report, and that costs don't overflow on the largest amounts.

**Two things are checked as it runs.** The command refuses a `--through` that's before the report's
date, and the library panics on such a `horizon`. A sum that isn't proved to fit would panic, and not
give a wrong figure.
