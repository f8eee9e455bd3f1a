import ./events { Contract }
import ./helpers { contract_for, cut, hold, january, rates_of }

// It's January 5. Ben's contract ends after two cycles, and Ana has some of her second fee.
fn running() -> Commercial {
  var ad = Commercial(january(1))
  ad.sign(contract_for("Ana"))
  ad.sign(Contract { ..contract_for("Ben", 200), ends: january(20), grace_days: 3 })
  for event in [cut("duet", ["Ben", "Ana"]), cut("solo", ["Ana"])] { ad.record(event) }
  for event in [hold("Ana", 1), hold("Ben", 1, 200), hold("Ana", 2, 100)] { ad.record(event) }
  ad.advance_to(january(5))
  ad
}

test "a quote runs until the first contract ends, and takes off what's been paid" {
  expect quote(running(), "duet") == Quote {
    runs_until: january(11),
    expires: january(20),
    through: january(20),
    fees: [
      Fee { performer: "Ana", cycle: 2, due: january(11), amount: 400 },
      Fee { performer: "Ben", cycle: 2, due: january(14), amount: 200 },
    ],
    cost: 600,
  }
}

test "a horizon needs each fee that's due by then" {
  ad = running()
  expect [10, 11, 20, 21, 31].map(day => quote(ad, "solo", january(day))?.cost)
    == [0, 400, 400, 900, 900]
  expect quote(ad, "solo", january(31))?.through == january(30)
}

test "a performer who is in two versions is paid for once" {
  expect cost_of_all(running()) == 1100 and cost_of_all(running(), january(14)) == 600
}

test "an unusable version has no quote, and one with no cast is free" {
  var ad = running()
  ad.record(cut("logo", []))
  ad.advance_to(january(12))
  expect quote(ad, "duet") is none and quote(ad, "unknown") is none
  expect quote(ad, "logo")?.cost == 0 and cost_of_all(ad) == 0
}

test "each cycle is quoted at its own fee, and one with no fee is left out" {
  var ad = running()
  ad.record(rates_of("Ana", january(6), 0))
  ad.record(rates_of("Ana", january(12), 700))
  expect quote(ad, "solo") == Quote {
    runs_until: january(21),
    expires: january(30),
    through: january(30),
    fees: [Fee { performer: "Ana", cycle: 3, due: january(21), amount: 700 }],
    cost: 700,
  }
}

test "each fee that's due is listed once, with the versions that need it" {
  expect fees_due(running()) == [
    Fee { due: january(11), performer: "Ana", cycle: 2, amount: 400, edits: ["duet", "solo"] },
    Fee { due: january(14), performer: "Ben", cycle: 2, amount: 200, edits: ["duet"] },
    Fee { due: january(21), performer: "Ana", cycle: 3, amount: 500, edits: ["solo"] },
  ]
}

test "a horizon limits the fees due by their deadlines, and not by their cycles' first days" {
  expect [10, 11, 13, 14, 21].map(day => fees_due(running(), january(day)).size) == [0, 1, 1, 2, 3]
}

test "a fee doesn't name a version that expires during its days of grace" {
  var ad = running()
  ad.sign(Contract { ..contract_for("Cy", 0), ends: january(13) })
  ad.record(cut("teaser", ["Ben", "Cy"]))
  expect fees_due(ad).filter(fee => fee.performer == "Ben").map(fee => fee.edits) == [["duet"]]
}

test "a performer who is bound, but in no usable version, has only their next fee listed" {
  var ad = running()
  ad.advance_to(january(12))
  expect ad.is_bound("Ben") and fees_due(ad).is_empty()
  expect other_fees_due(ad)
    == [Fee { due: january(14), performer: "Ben", cycle: 2, amount: 200, edits: ["duet"] }]
  expect [13, 14].map(day => other_fees_due(ad, january(day)).size) == [0, 1]
}
