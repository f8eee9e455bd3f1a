import ./helpers {
  air, consent_of, contract_for, cut, extension_of, hold, january, on, pay_use, rates_of,
  transfer_of,
}

fn dossier_of(history: List<Entry>) -> Dossier {
  Dossier { title: "Fizz", contracts: [contract_for("Ana")], history }
}

const source = """
  \{
    "title": "Fizz",
    "contracts": [
      \{"performer": "Ana", "starts": "2027-01-01", "ends": "2027-01-30",
        "holding_fee": 500, "use_fee": 300.00, "cycle_days": 10}
    ],
    "history": [
      \{"date": "2027-01-01", "type": "edit", "name": "solo", "cast": ["Ana"]},
      \{"date": "2027-01-02", "type": "holding_payment", "performer": "Ana", "cycle": 1, "amount": 500},
      \{"date": "2027-01-03", "type": "consent", "performer": "Ana"},
      \{"date": "2027-01-04", "type": "airing", "edit": "solo"},
      \{"date": "2027-01-05", "type": "use_payment", "performer": "Ana", "amount": 12.5},
      \{"date": "2027-01-06", "type": "extension", "performer": "Ana", "ends": "2027-01-31"},
      \{"date": "2027-01-07", "type": "rates", "performer": "Ana", "use_fee": 7},
      \{"date": "2027-01-08", "type": "rates", "performer": "Ana", "from": "2027-01-09", "holding_fee": 8.25},
      \{"date": "2027-01-09", "type": "transfer", "performer": "Ana", "cycle": 2, "amount": 0.75}
    ]
  }
  """

test "every kind of entry is read" {
  expect Dossier.parse(source) == dossier_of([
    on(1, cut("solo", ["Ana"])),
    on(2, hold("Ana", 1)),
    on(3, consent_of("Ana")),
    on(4, air("solo")),
    on(5, pay_use("Ana", 12.5)),
    on(6, extension_of("Ana", january(31))),
    on(7, rates_of("Ana", use_fee: 7)),
    on(8, rates_of("Ana", january(9), 8.25)),
    on(9, transfer_of("Ana", 2, 0.75)),
  ])
}

test "bad terms, amounts, dates and fields are refused" {
  (good, bad) = each(
    (`"cycle_days": 10`, `"cycle_days": 0`),
    (`"cycle_days": 10`, `"cycle_days": 10, "grace_days": 10`),
    (`"cycle_days": 10`, `"cycle_days": 10, "grace_days": -1`),
    (`"cycle_days"`, `"cycle_length"`),
    ("2027-01-30", "2026-12-31"),
    ("2027-01-04", "2027-02-30"),
    ("12.5", "-12.5"),
    ("12.5", "12.505"),
    (`"name": "solo"`, `"name": " "`),
    (`"edit": "solo"`, `"edit": "solo", "times": 3`),
    (`"airing"`, `"rerun"`),
    (`, "ends": "2027-01-31"`, ""),
    (`"2027-01-31"`, `"2027-01-31", "holding_fee": 600`),
    ("8.25", "-8.25"),
    (`"use_fee": 7`, `"use_fee": 7, "grace_days": 1`),
    ("0.75", "-0.75"),
    (`"cycle": 2, `, ""),
  )
  expect Dossier.parse(source.replace(good, bad)) fails json.Error { .. }
}

test "only a rates entry reads null as left out" {
  with_nulls = source.replace(`"use_fee": 7`, `"use_fee": 7, "from": null, "holding_fee": null`)
  expect Dossier.parse(with_nulls) == Dossier.parse(source)

  (good, bad) = each(
    (`"cycle_days": 10`, `"cycle_days": null`),
    (`"cycle_days": 10`, `"cycle_days": 10, "grace_days": null`),
    (`["Ana"]`, "null"),
  )
  expect Dossier.parse(source.replace(good, bad)) fails json.Error { .. }
}

test "entries count up to the date, in whatever order they're listed" {
  file = dossier_of([
    on(12, air("solo")),
    on(12, hold("Ana", 2)),
    on(12, consent_of("Ana")),
    on(12, cut("solo", ["Ana"])),
    on(1, hold("Ana", 1)),
  ])
  expect file.as_of(january(11)).casts.is_empty()
  ad = file.as_of(january(12))
  expect ad.is_usable("solo") and ad.breaches.is_empty() and ad.accounts["Ana"].credit() == 300
}

test "a mistake is found on any date, and says where it is" {
  date = january(each(1, 31))
  expect dossier_of([on(9, cut("solo", ["Ana"])), on(8, air("solo"))]).as_of(date) fails :entry(
    1,
    :no_such_version("solo"),
  )
  expect dossier_of([on(9, cut("solo", ["Ana"])), on(9, cut("solo", []))])
    .as_of(date) fails :cut_twice(1, "solo")

  twice = Dossier { title: "Fizz", contracts: [contract_for("Ana"), contract_for("Ana")] }
  expect twice.as_of(date) fails :contract(1, :second_contract("Ana"))
}

test "a cast is emptied by the dates of its cuts, and not by how they're listed" {
  history = [on(8, cut("solo", ["Ana"])), on(each(7, 9), cut("solo", []))]
  file = dossier_of(if each(true, false) { history } else { history.reversed() })
  date = january(each(1, 31))
  if history[1].date < history[0].date {
    expect file.as_of(date) succeeds
  } else {
    expect file.as_of(date) fails :entry(_, :cast_emptied("solo"))
  }
}

test "an extension comes before its day's other entries, however they're listed" {
  file = dossier_of([
    on(31, air("solo")),
    on(31, hold("Ana", 4)),
    on(31, consent_of("Ana")),
    on(31, extension_of("Ana", january(31))),
    on(1, cut("solo", ["Ana"])),
  ])
  ad = file.as_of(january(31))
  expect ad.is_usable("solo") and ad.breaches.is_empty() and ad.accounts["Ana"].credit() == 300
}

test "a mistake about an extension is found on any date" {
  date = january(each(1, 31))
  longer = extension_of("Ana", january(31))
  expect dossier_of([on(9, longer), on(8, hold("Ana", 4))]).as_of(date) fails :entry(
    1,
    :no_such_cycle("Ana", 4),
  )
  expect dossier_of([on(9, longer), on(8, longer)]).as_of(date) fails :entry(
    0,
    :not_longer("Ana", _),
  )
  expect dossier_of([on(9, longer), on(9, longer)]).as_of(date) fails :extended_twice(1, "Ana")
}

test "new rates come before their day's other entries, and the latest `from` wins" {
  history = [
    on(1, air("solo")),
    on(1, hold("Ana", 1, 600)),
    on(1, rates_of("Ana", january(11), 700)),
    on(1, rates_of("Ana", holding_fee: 600, use_fee: 900)),
    on(1, cut("solo", ["Ana"])),
  ]
  file = dossier_of(if each(true, false) { history } else { history.reversed() })
  account = file.as_of(january(2)).accounts["Ana"]
  expect account.credit() == 600 and account.use_fees() == 900 and account.fee_for(2) == 700
}

test "a mistake in new rates is found on any date" {
  date = january(each(1, 31))
  raise = on(9, rates_of("Ana", holding_fee: 600))
  expect dossier_of([raise, on(9, rates_of("Ana", january(9), use_fee: 1))])
    .as_of(date) fails :rates_twice(1, "Ana")
  expect dossier_of([raise, on(9, rates_of("Ana", january(8), 1))]).as_of(date) fails :entry(
    1,
    :from_the_past(_),
  )
  expect dossier_of([raise, on(8, rates_of("Ana", january(9), 1))]).as_of(date) succeeds
}

test "whether a lower fee makes room for a raise doesn't depend on how they're listed" {
  history = [
    on(1, rates_of("Ana", holding_fee: 1)),
    on(1, rates_of("Ben", holding_fee: 30_000_000_000_000_000)),
  ]
  file = Dossier {
    title: "Fizz",
    contracts: [contract_for("Ana", 30_000_000_000_000_000), contract_for("Ben")],
    history: if each(true, false) { history } else { history.reversed() },
  }

  expect file.as_of(january(1)) succeeds
}

test "a transfer comes after its day's rates, extensions and payments, and before its airings" {
  history = [
    on(31, air("solo")),
    on(31, transfer_of("Ana", 4, 600)),
    on(31, hold("Ana", 1, 600)),
    on(31, consent_of("Ana")),
    on(31, extension_of("Ana", january(31))),
    on(31, rates_of("Ana", holding_fee: 600)),
    on(1, cut("solo", ["Ana"])),
  ]
  ad = dossier_of(if each(true, false) { history } else { history.reversed() }).as_of(january(31))
  expect ad.is_usable("solo") and ad.breaches.is_empty() and ad.accounts["Ana"].credit() == 300
}
