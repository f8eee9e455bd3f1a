import ./events { Contract }
import ./helpers { contract_for, cut, hold, january }

// It's January 5. Ben's contract ends after two cycles, and Ana has some of her second fee.
fn running() -> Commercial {
  var ad = Commercial(january(1))
  ad.sign(contract_for("Ana"))
  ad.sign(Contract { ..contract_for("Ben", 200), ends: january(20), grace_days: 3 })
  for event in [cut("duet", ["Ben", "Ana"]), cut("solo", ["Ana"])] { ad.record(event) }
  for event in [hold("Ana", 1), hold("Ben", 1, 200), hold("Ana", 2, 100)] { ad.record(event) }
  ad.advance_to(january(5))
  ad
}

test "a quote runs until the first contract ends, and takes off what's been paid" {
  expect quote(running(), "duet") == Quote {
    runs_until: january(11),
    expires: january(20),
    through: january(20),
    fees: [
      Fee { performer: "Ana", cycle: 2, due: january(11), amount: 400 },
      Fee { performer: "Ben", cycle: 2, due: january(14), amount: 200 },
    ],
    cost: 600,
  }
}

test "a horizon needs the fee of each cycle that has started by then" {
  ad = running()
  expect [10, 11, 20, 21, 31].map(day => quote(ad, "solo", january(day))?.cost)
    == [0, 400, 400, 900, 900]
  expect quote(ad, "solo", january(31))?.through == january(30)
}

test "a performer who is in two versions is paid for once" {
  expect cost_of_all(running()) == 1100 and cost_of_all(running(), january(11)) == 600
}

test "an unusable version has no quote, and one with no cast is free" {
  var ad = running()
  ad.record(cut("logo", []))
  ad.advance_to(january(12))
  expect quote(ad, "duet") is none and quote(ad, "unknown") is none
  expect quote(ad, "logo")?.cost == 0 and cost_of_all(ad) == 0
}
