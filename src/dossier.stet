// All that's on file about one commercial, and the fold that turns it into the state on a date.
import format
import json { Json }
import time { Date }
import ./commercial { Commercial, Refusal }
import ./events { Contract, Event, Name }

pub data Dossier is Json { title: Name, contracts: List<Contract>, history: List<Entry> = [] }

pub data Entry is Json { date: Date, event: format.Flat<Event> }

// A position is an index into the dossier's list.
pub type Mistake =
  | contract(position: Int, Refusal)
  | entry(position: Int, Refusal)
  | cut_twice(position: Int, version: Text)

Mistake is Shown {
  fn text(self) -> Text {
    match self {
      :contract(position, refusal) => "\"contracts[{position}]\": {refusal}"
      :entry(position, refusal) => "\"history[{position}]\": {refusal}"
      :cut_twice(position, name) => "\"history[{position}]\": \"{name}\" is cut twice on one day"
    }
  }
}

// Unknown fields are refused, since a misspelled `grace_days` would release people early.
pub fn Dossier.parse(source: [u8]) -> Dossier { json.decode_strict<Dossier>(source) }

// Returns the commercial as it stands once this date's entries are in. Later entries don't count,
// but are still checked, so a dossier is either valid on every date or on none.
pub fn Dossier.as_of(self, date: Date) -> Commercial {
  claim if succeeds { result.today == date.day_number() }

  earliest = @history.map(entry => entry.date).min() else date
  var ad = Commercial(if earliest < date { earliest } else { date })
  for position, contract in @contracts {
    ad.sign(contract) catch refusal { fail Mistake.contract(position, refusal) }
  }

  order = @positions_in_order()
  counted = order.partition_point(position => @history[position].date <= date)
  @replay(edit ad, order[..counted])
  ad.advance_to(date) catch _ { panic("only entries up to this date were replayed") }

  var future = copy ad
  @replay(edit future, order[counted..])
  ad
}

// Entries have no time of day, so the way that one day's are listed mustn't matter. Its edits come
// first and its airings last. Payments and consents give the same result in any order.
fn Dossier.positions_in_order(self) -> List<Int> {
  var cuts = Set<(Date, Text)>()
  for position, entry in @history {
    if entry.event.value is :version(version) and not cuts.add((entry.date, Text(version.name))) {
      fail Mistake.cut_twice(position, version.name)
    }
  }

  List
    .filled_by(@history.size, position => position)
    .sorted_by(position => (@history[position].date, turn_in_day(@history[position].event.value)))
}

fn turn_in_day(event: Event) -> Int {
  match event {
    :version(_) => 0
    :consent(_) | :holding_payment(_) | :use_payment(_) => 1
    :airing(_) => 2
  }
}

fn Dossier.replay(self, edit ad: Commercial, positions: [Int]) {
  for position in positions {
    entry = @history[position]
    ad.advance_to(entry.date) catch _ { panic("entries are replayed in order of date") }
    ad.record(entry.event.value) catch refusal { fail Mistake.entry(position, refusal) }
  }
}
