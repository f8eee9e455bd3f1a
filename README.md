# holdfee

Actors in a commercial are paid a recurring holding fee, which keeps it usable and keeps them out of
rivals' ads. Given the contracts and the history of edits, payments and airings, this library says
which edits may still run, who is still bound, and what keeping each edit alive would cost. A small
command drives it.

## The command

    stet build
    tmp/main examples/rooftop.json --on 2026-10-01

That prints [examples/rooftop.txt](examples/rooftop.txt), which begins:

    Fizz Cola: Rooftop, as of 2026-10-01

    Usable edits
      edit    runs until  to keep until     costs  bound
      30s     2026-11-30  2027-05-30     2,800.00  Ana, Cy
      bumper  2026-12-05  2027-08-29     1,800.00  Cy
      Keeping them all costs 3,400.00, with each fee counted once.

"Runs until" is an edit's last usable day if nothing more is paid. Its cost is the holding fees that
are still to be paid until the first of its cast's contracts ends.

- `--on DATE` is the report's date, which is today by default.
- `--through DATE` quotes only the cycles that start by that date.
- `--json` prints JSON, which also lists each fee with its deadline, and each cycle's credit.

With no file, it reads standard input. It exits with 1 for a mistake in the file, 2 for a bad option
or a file that can't be read, and 3 if output was lost.

## The file

One JSON file, such as [examples/rooftop.json](examples/rooftop.json), has a commercial's `title`,
`contracts` and `history`. Dates are written as 2026-06-01, and amounts have at most two decimals.

| A contract's field | Meaning |
|-|-|
| `performer` | Their name |
| `starts`, `ends` | The contract's first and last days. Cycle 1 begins on `starts` |
| `holding_fee` | The fee for each cycle, due on its first day |
| `use_fee` | The fee for each airing of an edit that they're in |
| `cycle_days` | A cycle's length, 91 days by default |
| `grace_days` | How many days after its cycle's first day a fee is still on time, 0 by default |

The history's entries may be in any order. Each has a `date` and a `type`:

| `type` | Other fields | Meaning |
|-|-|-|
| `edit` | `name`, `cast` | A new edit, or a new cast for an existing one |
| `holding_payment` | `performer`, `cycle`, `amount` | All or part of one cycle's holding fee |
| `airing` | `edit` | One airing |
| `use_payment` | `performer`, `amount` | A payment of use fees |
| `consent` | `performer` | A released performer agrees to be bound again |

A performer whose fee isn't paid in full by its deadline is released the next day. To bind them
again takes their consent and the current cycle's fee. [NOTES.md](NOTES.md) has the finer rules, and
the questions that the spec leaves open.

## The library

Every module in src/ but main.stet is the library, and none of them reads files or the clock.

- `Report.of(Dossier.parse(bytes), date)` gives all that the command prints, as data.
- `Dossier.as_of(date)` folds a history into a `Commercial`, which has `is_usable` and `is_bound`.
- To keep one up to date yourself, call its `sign`, `record` and `advance_to`, as
  [examples/library.stet](examples/library.stet) does.
- `upkeep.quote` prices one edit, and `upkeep.cost_of_all` prices them all.

## What's proved, and what's tested

Proved, for every call that returns:

- An edit is usable exactly when everyone in it is bound. So nobody in it is outside their contract,
  released, or past the current cycle's deadline without its whole fee.
- As time passes, a performer is released on the day after the first deadline that's missed, and
  never otherwise.
- Neither a payment, nor time, nor anyone else's consent rebinds a released performer who hasn't
  consented. A consent from before the release doesn't count.
- A performer's credit is the sum, over their cycles, of the smaller of what was paid toward that
  cycle's holding fee and that cycle's use fees. So no fee is credited twice or in another cycle.
- Every cent of a holding payment that reaches a performer's account goes to the cycle that it names,
  or is kept as unapplied.
- A contract or an event that's refused changes nothing.

Only tested, mostly against a separate day-by-day model: putting the history in order, passing each
payment and airing to the right performers, the use fees still owed, and the quotes' dates and totals,
including that paying a quote on time keeps its edit usable. Reading the file, laying out the report
and refusing amounts that would overflow are tested by examples.
