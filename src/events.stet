// What a creative team supplies: each performer's contract, and the things that have happened.
// `edit` is a reserved word, so the code calls an edit of the commercial a version.
import json { Json }
import time { Date }
import ./money { Amount }
import ./schedule { Day, Schedule }

pub type Name = Text where not it.is_blank(), "can't be blank"

pub data Contract {
  performer: Name,
  starts: Date,
  ends: Date,           // the last day on which the commercial may run
  holding_fee: Amount,  // for each cycle
  use_fee: Amount,      // for each airing
  cycle_days: Int = 91,
  grace_days: Int = 0,
}
  where starts.day_number() <= ends.day_number(), "the contract ends before it starts",
    cycle_days >= 1, "cycle_days must be at least 1",
    0 <= grace_days < cycle_days, "grace_days must be at least 0, and less than cycle_days"

pub Contract is Json

pub fn Contract.schedule(self) -> Schedule {
  Schedule {
    first_day: @starts.day_number(),
    last_day: @ends.day_number(),
    cycle_days: @cycle_days,
    grace_days: @grace_days,
  }
}

pub type Event =
  | version(Version)
  | consent(Consent)
  | holding_payment(HoldingPayment)
  | use_payment(UsePayment)
  | airing(Airing)
  | extension(Extension)
  | rates(Rates)
  | transfer(Transfer)

pub Event is Json {
  tag = :member("type")
  version as "edit"
}

// A new version, or a new cast for one that already has this name.
pub data Version { name: Name, cast: List<Name> }

pub data Consent { performer: Name }

// The cycle is named, so that a late payment can't be mistaken for an early one.
pub data HoldingPayment { performer: Name, cycle: Int, amount: Amount }

// Some of a performer's unapplied money, which then counts as a holding payment toward this cycle.
pub data Transfer { performer: Name, cycle: Int, amount: Amount }

pub data UsePayment { performer: Name, amount: Amount }

pub data Airing { version: Name }

pub Airing is Json { version as "edit" }

// A later last day for a performer's contract, which counts from the day that it's recorded.
pub data Extension { performer: Name, ends: Date }

// New fees for a performer, which replace any older ones from `from` on. A fee that's left out
// isn't changed.
pub data Rates {
  performer: Name,
  from: Date? = none,
  holding_fee: Amount? = none,
  use_fee: Amount? = none,
}

// With no `from`, they start on the day that they're agreed.
pub fn Rates.first_day(self, agreed_on: Day) -> Day { @from?.day_number() else agreed_on }
