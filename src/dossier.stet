// All that's on file about one commercial, and the fold that turns it into the state on a date.
import format
import json { Json }
import time { Date }
import ./commercial { Commercial, Refusal }
import ./events { Contract, Event, Name }
import ./proving/history {
  day_of, explains, explains_all, has_no_rival_rates, has_signed, has_versions, is_in_turn,
  terms_of,
}
import ./replay { Replay }
import ./schedule { Day }

pub data Dossier is Json { title: Name, contracts: List<Contract>, history: List<Entry> = [] }

pub data Entry is Json { date: Date, event: format.Flat<Event> }

// A position is an index into the dossier's list.
pub type Mistake =
  | contract(position: Int, Refusal)
  | entry(position: Int, Refusal)
  | cut_twice(position: Int, version: Text)
  | extended_twice(position: Int, performer: Text)
  | rates_twice(position: Int, performer: Text)

Mistake is Shown {
  fn text(self) -> Text {
    match self {
      :contract(position, refusal) => "\"contracts[{position}]\": {refusal}"
      :entry(position, refusal) => "\"history[{position}]\": {refusal}"
      :cut_twice(position, name) => "\"history[{position}]\": \"{name}\" is cut twice on one day"
      :extended_twice(position, name) =>
        "\"history[{position}]\": the contract of \"{name}\" is extended twice on one day"
      :rates_twice(position, name) =>
        "\"history[{position}]\": \"{name}\" already has rates with this date and this \"from\""
    }
  }
}

// Unknown fields are refused, since a misspelled `grace_days` would release people early.
pub fn Dossier.parse(source: [u8]) -> Dossier { json.decode_strict<Dossier>(source) }

// Returns the commercial as it stands once this date's entries are in. Later entries don't count,
// but are still checked, so a dossier is either valid on every date or on none.
pub fn Dossier.as_of(self, date: Date) -> Commercial {
  claim if succeeds { result.today == date.day_number() }

  // Each performer has their contract's terms, and the extensions, the rates, the payments and the
  // release that the history gives them.
  claim if succeeds {
    has_signed(@contracts, result) and explains_all(@contracts, @history, result)
  }

  // It has each version that was cut by then, with its latest cast.
  claim if succeeds { has_versions(@history, result) }

  earliest = @history.map(entry => entry.date).min() else date
  var run = Replay(if earliest < date { earliest } else { date })
  for position, contract in @contracts {
    invariant identical(run.signed, @contracts[..position]) and run.done.is_empty()

    run.sign(contract) catch refusal { fail Mistake.contract(position, refusal) }
  }

  order = @positions_in_order()
  counted = @count_by(order, date)
  @enter_all(edit run, order[..counted])
  run.advance_to(date)
  ad = copy run.ad

  spec done = @entries_at(order[..counted])
  spec later = @entries_at(order[counted..])
  prove identical(run.done, done)
  prove history.splits(@history, done, later, ad.today)
  proof history.versions_in_any_order(@history, done, later, ad)
  prove every contract in @contracts {
    explains(@history, terms_of(contract), ad.accounts[contract.performer])
  } by {
    history.explains_in_any_order(
      @history,
      done,
      later,
      terms_of(contract),
      ad.accounts[contract.performer],
    )
  }

  @enter_all(edit run, order[counted..])
  ad
}

spec fn Dossier.entries_at(self, positions: [Int]) -> [Entry] {
  require every position in positions { 0 <= position < @history.size }

  claim result.size == positions.size
  claim every at, position in positions { identical(result[at], @history[position]) }

  positions.map(position => @history[position])
}

// Counts the entries that are dated by `date`.
fn Dossier.count_by(self, order: [Int], date: Date) -> Int {
  proved require @is_in_order(order)

  claim 0 <= result <= order.size
  claim every entry in @entries_at(order[result..]) { day_of(entry) > date.day_number() }

  order.partition_point(position => @history[position].date.day_number() <= date.day_number())
}

spec fn Dossier.is_in_order(self, order: [Int]) -> Bool {
  (every position in order { 0 <= position < @history.size }) and every at, position in order {
    every before in 0..at {
      day_of(@history[order[before]]) <= day_of(@history[position])
    }
  }
}

fn Dossier.positions_in_order(self) -> List<Int> {
  claim if succeeds {
    @is_in_order(result) and is_permutation(@history, @entries_at(result))
  }

  claim if succeeds { is_in_turn(@entries_at(result)) }

  @check_repeats()
  all = List.filled_by(@history.size, position => position)
  all.sorted_by(position => @history[position].place())
}

// Entries have no time of day, so the way that one day's are listed mustn't matter. They're taken
// in these stages, in this order. Payments and consents give the same result in any order, as do
// transfers.
type Stage = new_rates | versions_and_extensions | payments_and_consents | transfers | airings

fn Entry.stage(self) -> Stage {
  match @event.value {
    :rates(_) => :new_rates
    :version(_) | :extension(_) => :versions_and_extensions
    :consent(_) | :holding_payment(_) | :use_payment(_) => :payments_and_consents
    :transfer(_) => :transfers
    :airing(_) => :airings
  }
}

// Places are ordered by their fields, from first to last. Only new rates set the last two.
data Place {
  day: Day,
  stage: Int,
  // New rates replace the others from their `from` on, so a day's go in that order.
  from: Day = 0,
  // One performer's lower fee can make room under the limit on money for another's raise, so
  // their order can't be left to the file.
  performer: Str = "",
}

Place is Ordered

fn Entry.place(self) -> Place {
  place = Place { day: @date.day_number(), stage: Int(@stage()) }
  :rates(rates) = @event.value else return place
  Place { ..place, from: rates.first_day(place.day), performer: rates.performer }
}

// What only one of a day's entries may set, since two would need an order.
type Subject = cast(version: Str) | end(performer: Str) | rates(performer: Str, from: Day)

fn Entry.subject(self) -> Subject? {
  match @event.value {
    :version(version) => :cast(version.name)
    :extension(extension) => :end(extension.performer)
    :rates(rates) => :rates(rates.performer, rates.first_day(@date.day_number()))
    :consent(_) | :holding_payment(_) | :use_payment(_) | :transfer(_) | :airing(_) => none
  }
}

fn Subject.repeated_at(self, position: Int) -> Mistake {
  match self {
    :cast(version) => :cut_twice(position, version)
    :end(performer) => :extended_twice(position, performer)
    :rates(performer, _) => :rates_twice(position, performer)
  }
}

fn Dossier.check_repeats(self) {
  claim if succeeds { has_no_rival_rates(@history) }

  var seen = Set<(Date, Subject)>()
  for position, entry in @history {
    invariant has_no_rival_rates(@history[..position])
    invariant every earlier in @history[..position] {
      if earlier.subject() is some(subject) { seen.has((earlier.date, subject)) }
    }

    subject = entry.subject() else continue
    if not seen.add((entry.date, subject)) { fail subject.repeated_at(position) }
  }
}

fn Dossier.enter_all(self, edit run: Replay, positions: [Int]) {
  proved require every position in positions { 0 <= position < @history.size }
  proved require is_in_turn(run.done + @entries_at(positions))

  claim if succeeds {
    identical(run.signed, old run.signed)
      and identical(run.done, old run.done + @entries_at(positions))
  }

  for position in positions {
    run.enter(@history[position]) catch refusal { fail Mistake.entry(position, refusal) }
  }
}
