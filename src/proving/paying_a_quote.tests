import ../helpers { air, contract_for, cut, hold, january, rates_of, transfer_of }

// The claim would also hold if every step were skipped, so this checks that they're taken.
test "following a quote reaches its last day, and waiting past an unpaid fee is skipped" {
  var ad = Commercial(january(1))
  ad.sign(contract_for("Ana"))
  for event in [cut("solo", ["Ana"]), hold("Ana", 1)] { ad.record(event) }
  expect follow_quote(edit ad, "solo", none, [
    :pay(1),
    :wait_until(january(11)),
    :wait_until(january(12)),
    :record(air("solo")),
    :pay(0),
    :wait_until(january(30)),
    :wait_until(january(31)),
  ])

  account = ad.accounts["Ana"]
  expect ad.date() == january(30) and account.holding_fees_paid() == 1500
  expect account.tally(2).use_fees == 300
}

test "following a quote skips a raise for a cycle that it quotes, but no other rates" {
  var ad = Commercial(january(1))
  ad.sign(contract_for("Ana"))
  ad.record(cut("solo", ["Ana"]))
  expect follow_quote(edit ad, "solo", january(20), [
    :record(rates_of("Ana", january(11), 400)),
    :record(rates_of("Ana", january(11), 600)),
    :record(rates_of("Ana", january(12), 700)),
  ])

  expect [1, 2, 3].map(cycle => ad.accounts["Ana"].fee_for(cycle)) == [500, 400, 700]
}

test "following the fees due pays for the other versions too" {
  var ad = Commercial(january(1))
  for name in ["Ana", "Ben"] {
    ad.sign(contract_for(name))
    ad.record(cut(name, [name]))
  }

  expect follow_fees_due(edit ad, "Ana", january(10), [
    :pay(0),
    :wait_until(january(5)),
    :pay(0),
    :wait_until(january(10)),
  ])
  expect ad.date() == january(10) and ad.is_usable("Ben")
}

test "following a quote takes a transfer, even from a cycle that it quotes" {
  var ad = Commercial(january(1))
  ad.sign(contract_for("Ana"))
  for event in [cut("solo", ["Ana"]), hold("Ana", 1), hold("Ana", 3, 1000)] { ad.record(event) }
  expect follow_quote(edit ad, "solo", none, [:record(transfer_of("Ana", 2))])
  expect [2, 3].map(cycle => ad.accounts["Ana"].sent_for(cycle)) == [500, 500]
}
