// The order in which a history's entries have to be entered, for a commercial to agree with it.
part of history

// Says whether these entries can be entered in the order that they're listed.
pub spec fn is_in_turn(history: [Entry]) -> Bool {
  every at, entry in history {
    every before in 0..at { may_precede(history[before], entry) }
  }
}

pub spec fn may_follow(history: [Entry], entry: Entry) -> Bool {
  every earlier in history { may_precede(earlier, entry) }
}

// An extension has to be entered before any consent or holding payment that's dated on or after it.
// New rates have to be entered before any such consent, and before the rates that outrank them.
// Both, and holding payments too, have to be entered before any such transfer.
pub spec fn may_precede(earlier: Entry, entry: Entry) -> Bool {
  day_of(earlier) < day_of(entry) or match (earlier.event.value, entry.event.value) {
    (:consent(_) | :holding_payment(_), :extension(_)) => false
    (:consent(_), :rates(_)) => false
    (:transfer(_), _) => not goes_before_transfers(entry)
    (:rates(older), :rates(rates)) => older.performer != rates.performer
      or identical(earlier, entry)
      or (day_of(earlier) == day_of(entry) and from_of(earlier, older) < from_of(entry, rates))
    else => true
  }
}

spec fn goes_before_transfers(entry: Entry) -> Bool {
  entry.event.value is (:rates(_) | :extension(_) | :holding_payment(_))
}

pub spec fn has_no_rival_rates(history: [Entry]) -> Bool {
  every a in history {
    every b in history { not are_rivals(a, b) }
  }
}

// Says whether two entries give one performer rates with the same date and `from`, so that neither
// outranks the other.
pub spec fn are_rivals(a: Entry, b: Entry) -> Bool {
  a.event.value is :rates(first)
    and b.event.value is :rates(second)
    and first.performer == second.performer
    and day_of(a) == day_of(b)
    and from_of(a, first) == from_of(b, second)
    and not identical(a, b)
}

// Says whether no entry is dated after `day`.
pub spec fn ends_by(history: [Entry], day: Day) -> Bool {
  every entry in history { day_of(entry) <= day }
}

// Says whether a history has the entries of `done`, in any order, and otherwise only later ones.
pub spec fn splits(history: [Entry], done: [Entry], later: [Entry], day: Day) -> Bool {
  is_permutation(history, done + later) and every entry in later { day_of(entry) > day }
}
