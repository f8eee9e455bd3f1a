// Short ways to write contracts and events in tests.
import format
import time { Date }
import ./dossier { Entry }
import ./events {
  Airing, Consent, Contract, Event, Extension, HoldingPayment, Name, Rates, Transfer, UsePayment,
  Version,
}
import ./money { Amount }

// Returns a day of January 2027.
pub fn january(day: Int) -> Date { Date.of(2027, 1, day) else panic("January has 31 days") }

// The cycles start on January 1, 11 and 21, and each fee is due on its cycle's first day.
pub fn contract_for(performer: Name, holding_fee: Amount = 500) -> Contract {
  Contract {
    performer,
    starts: january(1),
    ends: january(30),
    holding_fee,
    use_fee: 300,
    cycle_days: 10,
  }
}

pub fn cut(name: Name, cast: List<Name>) -> Event { :version(Version { name, cast }) }

pub fn consent_of(performer: Name) -> Event { :consent(Consent { performer }) }

pub fn hold(performer: Name, cycle: Int, amount: Amount = 500) -> Event {
  :holding_payment(HoldingPayment { performer, cycle, amount })
}

pub fn transfer_of(performer: Name, cycle: Int, amount: Amount = 500) -> Event {
  :transfer(Transfer { performer, cycle, amount })
}

pub fn pay_use(performer: Name, amount: Amount) -> Event {
  :use_payment(UsePayment { performer, amount })
}

pub fn extension_of(performer: Name, ends: Date) -> Event {
  :extension(Extension { performer, ends })
}

pub fn rates_of(
  performer: Name,
  from: Date? = none,
  holding_fee: Amount? = none,
  use_fee: Amount? = none,
) -> Event {
  :rates(Rates { performer, from, holding_fee, use_fee })
}

pub fn air(version: Name) -> Event { :airing(Airing { version }) }

pub fn on(day: Int, event: Event) -> Entry {
  Entry { date: january(day), event: format.Flat(event) }
}

pub fn date(text: Str) -> Date { Date.parse(text) else panic("these dates are all valid") }

pub fn dated(day: Str, event: Event) -> Entry {
  Entry { date: date(day), event: format.Flat(event) }
}
