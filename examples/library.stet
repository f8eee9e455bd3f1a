// Uses the library directly, with no dossier. Ana's second fee arrives a day late.
import time { Date }
import ../src/commercial { Commercial }
import ../src/events { Consent, Contract, HoldingPayment, Version }
import ../src/upkeep

fn date(text: Str) -> Date { Date.parse(text) else panic("these dates are all valid") }

fn show(ad: Commercial) {
  match upkeep.quote(ad, "30s") {
    some(quote) => Console.print("{ad.date()}: usable, and costs {quote.cost} to keep")
    none => Console.print("{ad.date()}: not usable")
  }
}

fn main() {
  var ad = Commercial(date("2026-06-01"))
  ad.sign(Contract {
    performer: "Ana",
    starts: date("2026-06-01"),
    ends: date("2027-05-30"),
    holding_fee: 800,
    use_fee: 300,
  })

  ad.record(:version(Version { name: "30s", cast: ["Ana"] }))
  ad.record(:holding_payment(HoldingPayment { performer: "Ana", cycle: 1, amount: 800 }))
  show(ad)

  ad.advance_to(date("2026-09-01"))
  ad.record(:holding_payment(HoldingPayment { performer: "Ana", cycle: 2, amount: 800 }))
  show(ad)

  ad.record(:consent(Consent { performer: "Ana" }))
  show(ad)
}
