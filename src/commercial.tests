import ./helpers {
  air, consent_of, contract_for, cut, extension_of, hold, january, pay_use, rates_of, transfer_of,
}

// Returns a commercial on January 12. Ana has been paid for the second cycle, and Ben hasn't.
fn without_ben() -> Commercial {
  var ad = Commercial(january(1))
  ad.sign(contract_for("Ana"))
  ad.sign(contract_for("Ben"))
  ad.record(cut("duet", ["Ana", "Ben"]))
  ad.record(cut("solo", ["Ana"]))
  for payment in [hold("Ana", 1), hold("Ben", 1), hold("Ana", 2)] { ad.record(payment) }
  ad.advance_to(january(12))
  ad
}

test "a release stops only the versions that the performer is in" {
  ad = without_ben()
  expect ad.is_usable("solo") and not ad.is_usable("duet") and not ad.is_usable("unknown")
  expect ad.is_bound("Ana") and not ad.is_bound("Ben")
}

test "only the performer's own consent brings a version back" {
  var ad = without_ben()
  ad.record(hold("Ben", 2))
  ad.record(consent_of("Ana"))
  expect not ad.is_usable("duet")
  ad.record(consent_of("Ben"))
  expect ad.is_usable("duet")
}

test "a version can be recut without the released performer" {
  var ad = without_ben()
  ad.record(cut("duet", ["Ana"]))
  expect ad.is_usable("duet")
}

test "a version with nobody in it outlives every contract" {
  var ad = without_ben()
  ad.record(cut("logo", []))
  ad.advance_to(january(31))
  expect ad.is_usable("logo") and not ad.is_usable("solo")
}

test "a version can be recut with nobody in it only until it has had a cast" {
  var ad = without_ben()
  for event in [cut("logo", []), cut("logo", []), cut("logo", ["Ben"])] { ad.record(event) }
  expect ad.record(cut(each("logo", "solo", "duet"), [])) fails :cast_emptied(_)
  expect ad.casts["logo"] == ["Ben"] and not ad.is_usable("logo")
}

test "a version waits for its last contract to start" {
  var ad = without_ben()
  ad.sign(Contract { ..contract_for("Cy"), starts: january(13) })
  ad.record(cut("solo", ["Ana", "Cy"]))
  expect not ad.is_usable("solo")
  ad.advance_to(january(13))
  expect ad.is_usable("solo")
}

test "an airing charges only its own cast" {
  var ad = without_ben()
  for event in [air("solo"), air("solo"), pay_use("Ana", 40)] { ad.record(event) }
  expect ad.accounts["Ana"].use_fees_owed() == 60 and ad.accounts["Ben"].use_fees() == 0
  expect ad.breaches.is_empty()
}

test "airing an unusable version is a breach that a later consent doesn't erase" {
  var ad = without_ben()
  ad.record(air("duet"))
  ad.advance_to(january(13))
  for event in [consent_of("Ben"), hold("Ben", 2)] { ad.record(event) }
  expect ad.breaches == [Breach { date: january(12), version: "duet", performers: ["Ben"] }]
  expect ad.accounts["Ana"].use_fees_owed() == 0 and ad.accounts["Ben"].use_fees_owed() == 300
}

test "mistakes are refused" {
  var ad = without_ben()
  expect ad.sign(contract_for("Ben")) fails :second_contract("Ben")
  expect ad.record(cut("trio", ["Ana", "Cy"])) fails :no_contract("Cy")
  expect ad.record(cut("echo", ["Ana", "Ana"])) fails :cast_twice("Ana")
  expect ad.record(consent_of("ben")) fails :no_contract("ben")
  expect ad.record(hold("Cy", 1)) fails :no_contract("Cy")
  expect ad.record(hold("Ana", 0)) fails :no_such_cycle("Ana", 0)
  expect ad.record(hold("Ana", 4)) fails :no_such_cycle("Ana", 4)
  expect ad.record(pay_use("Cy", 1)) fails :no_contract("Cy")
  expect ad.record(air("trio")) fails :no_such_version("trio")
  expect ad.advance_to(january(11)) fails :in_the_past(_)
}

test "a name that looks like another of its kind is refused" {
  var ad = without_ben()
  expect ad.sign(contract_for("ben ")) fails :look_alike("ben ", "Ben")
  expect ad.record(cut(" Solo", ["Ben"])) fails :look_alike(" Solo", "solo")
  expect ad.accounts.keys() == ["Ana", "Ben"] and ad.casts.keys() == ["duet", "solo"]
}

test "a name with no twin is kept as it was typed, and has to be matched exactly" {
  var ad = without_ben()
  ad.sign(contract_for(" Solo "))
  for event in [cut("ANA ", [" Solo "]), cut("ANA ", ["Ana"])] { ad.record(event) }
  expect ad.accounts.keys() == ["Ana", "Ben", " Solo "] and ad.casts["ANA "] == ["Ana"]
  expect ad.record(air("ANA")) fails :no_such_version("ANA")
}

test "a name that was refused for another reason isn't taken" {
  var ad = without_ben()
  expect ad.record(cut("Trio", ["Cy"])) fails :no_contract("Cy")
  expect ad.sign(contract_for("CY", 50_000_000_000_000_000)) fails :too_much_money
  ad.sign(contract_for("Cy"))
  ad.record(cut("trio", ["Cy"]))
}

test "amounts that would overflow a total are refused, and change nothing" {
  var ad = without_ben()
  ad.sign(Contract { ..contract_for("Cy"), use_fee: 50_000_000_000_000_000 })
  ad.record(cut("epic", ["Ana", "Cy"]))
  ad.record(air("epic"))
  expect ad.record(air("epic")) fails :too_much_money
  expect ad.accounts["Ana"].use_fees() == 300
  expect ad.record(hold("Ben", 3, 50_000_000_000_000_000)) fails :too_much_money
  expect ad.record(pay_use("Ben", 50_000_000_000_000_000)) fails :too_much_money
  expect ad.sign(contract_for("Di", 20_000_000_000_000_000)) fails :too_much_money
  expect ad.sign(contract_for("Di", 50_000_000_000_000_000)) fails :too_much_money
}

test "an extension reaches only its own performer, and can be repeated" {
  var ad = Commercial(january(1))
  for name in ["Ana", "Ben"] {
    ad.sign(Contract { ..contract_for(name, 0), ends: january(5) })
  }

  expect ad.record(hold("Ana", 2)) fails :no_such_cycle("Ana", 2)
  for event in [extension_of("Ana", january(6)), extension_of("Ana", january(11)), hold("Ana", 2)] {
    ad.record(event)
  }

  ad.advance_to(january(11))
  expect ad.is_bound("Ana") and not ad.is_bound("Ben")
}

test "an extension has to lengthen a contract, and reach its own day" {
  var ad = without_ben()
  ad.sign(Contract { ..contract_for("Cy"), ends: january(5) })
  expect ad.record(extension_of("Di", january(31))) fails :no_contract("Di")
  expect ad.record(extension_of("Ana", january(each(29, 30)))) fails :not_longer("Ana", _)
  expect ad.record(extension_of("Cy", january(11))) fails :ends_in_the_past(_)
  ad.record(extension_of("Cy", january(12)))
  expect ad.record(extension_of("Cy", january(12))) fails :not_longer("Cy", _)
}

test "the fees that an extension adds count toward the limit on money" {
  var ad = Commercial(january(1))
  ad.sign(Contract { ..contract_for("Ana", 40_000_000_000_000_000), ends: january(1) })
  expect ad.record(extension_of("Ana", january(each(21, 31)))) fails :too_much_money
  expect ad.accounts["Ana"].schedule.cycle_count() == 1
  ad.record(extension_of("Ana", january(20)))
  expect ad.record(pay_use("Ana", 20_000_000_000_000_000)) fails :too_much_money
}

test "new rates reach only their own performer, and the later of two calls wins" {
  var ad = without_ben()
  ad.record(air("solo"))
  ad.record(rates_of("Ana", january(21), 700, 400))
  ad.record(rates_of("Ana", holding_fee: 600, use_fee: 350))
  ad.advance_to(january(21))
  ad.record(air("duet"))
  expect [2, 3].map(cycle => ad.accounts["Ana"].fee_for(cycle)) == [500, 600]
  expect ad.accounts["Ana"].use_fees() == 650
  expect ad.accounts["Ben"].fee_for(3) == 500 and ad.accounts["Ben"].use_fees() == 300
}

test "new rates need a performer and a fee, and can't start in the past" {
  var ad = without_ben()
  expect ad.record(rates_of("Cy", use_fee: 1)) fails :no_contract("Cy")
  expect ad.record(rates_of("Ana", january(20))) fails :no_new_fee
  expect ad.record(rates_of("Ana", january(11), 600)) fails :from_the_past(_)
  ad.record(rates_of("Ana", january(each(12, 31)), 600))
}

test "the limit on money counts each cycle at its fee as it now stands" {
  large: Money = 40_000_000_000_000_000
  var ad = Commercial(january(1))
  ad.sign(contract_for("Ana"))
  expect ad.record(rates_of("Ana", january(1), large, 1)) fails :too_much_money
  expect ad.accounts["Ana"].fee_for(1) == 500 and ad.accounts["Ana"].use_fee() == 300
  ad.record(rates_of("Ana", january(2), large))
  expect ad.record(extension_of("Ana", january(31))) fails :too_much_money
  expect ad.record(pay_use("Ana", large)) fails :too_much_money
  ad.record(rates_of("Ana", january(21), 1))
  ad.record(pay_use("Ana", large))
}

test "a new use fee counts toward the limit when it's charged" {
  var ad = without_ben()
  ad.record(rates_of("Ana", use_fee: 50_000_000_000_000_000))
  ad.record(air("solo"))
  expect ad.record(air("solo")) fails :too_much_money
}

test "a transfer uses only its own performer's unapplied holding money" {
  var ad = without_ben()
  for event in [hold("Ana", 1), pay_use("Ben", 500), consent_of("Ben")] { ad.record(event) }
  expect ad.record(transfer_of("Ben", 2)) fails :more_than_unapplied("Ben", _)
  for event in [hold("Ben", 1), transfer_of("Ben", 2)] { ad.record(event) }
  expect ad.is_usable("duet")
  expect ad.accounts["Ana"].unapplied() == 500 and ad.accounts["Ben"].unapplied() == 0
}

test "a transfer needs a cycle that isn't over, the money, and room for it" {
  var ad = without_ben()
  for event in [hold("Ben", 1, 300), hold("Ben", 3, 400)] { ad.record(event) }
  ad.advance_to(january(20))
  expect ad.record(transfer_of("Cy", 2, 0)) fails :no_contract("Cy")
  expect ad.record(transfer_of("Ben", each(0, 4), 0)) fails :no_such_cycle("Ben", _)
  expect ad.record(transfer_of("Ben", 1, 0)) fails :cycle_is_over("Ben", 1, _)
  expect ad.record(transfer_of("Ben", 2, 300.01)) fails :more_than_unapplied("Ben", _)
  expect ad.record(transfer_of("Ben", 3, 100.01)) fails :more_than_owed("Ben", 3, _)
  for event in [transfer_of("Ben", 3, 100), transfer_of("Ben", 2, 200), transfer_of("Ben", 3, 0)] {
    ad.record(event)
  }

  ad.advance_to(january(21))
  expect ad.record(transfer_of("Ben", 2, 0)) fails :cycle_is_over("Ben", 2, _)
}

test "a transfer adds nothing toward the limit on money" {
  var ad = Commercial(january(1))
  ad.sign(contract_for("Ana"))
  ad.record(hold("Ana", 1, max_money - 1500))
  expect ad.record(hold("Ana", 2, 0.01)) fails :too_much_money
  ad.record(transfer_of("Ana", 2))
  expect ad.accounts["Ana"].holding_fees_paid() == max_money - 1500
}
