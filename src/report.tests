import ./events { Contract }
import ./helpers { air, consent_of, contract_for, cut, hold, january, on, pay_use, rates_of }
import ./money { max_money }

// Ana misses her second fee, and later consents and gets a part of it.
fn lapsed() -> Dossier {
  Dossier {
    title: "Fizz",
    contracts: [contract_for("Ana")],
    history: [
      on(1, cut("solo", ["Ana"])),
      on(1, hold("Ana", 1, 520)),
      on(2, air("solo")),
      on(12, air("solo")),
      on(13, consent_of("Ana")),
      on(13, hold("Ana", 2, 100)),
      on(13, pay_use("Ana", 50)),
      on(25, consent_of("Ana")),
    ],
  }
}

test "a report shows a released performer's money, and what would rebind them" {
  expect Report.of(lapsed(), january(13)) == Report {
    title: "Fizz",
    date: january(13),
    edits: [
      VersionRow { name: "solo", is_usable: false, bound: [], not_bound: ["Ana"], upkeep: none },
    ],
    cost_of_all: 0,
    performers: [
      PerformerRow {
        name: "Ana",
        standing: :released,
        starts: january(1),
        ends: january(30),
        current_cycle: 2,
        released_on: january(12),
        to_rebind: Rebinding {
          needs_consent: false,
          cycle: 2,
          amount: 400,
          cycle_ends: january(20),
        },
        holding_fees_paid: 620,
        unapplied: 20,
        use_fees: 600,
        credit: 300,
        use_fees_paid: 50,
        use_fees_owed: 250,
        cycles: [
          CycleRow {
            cycle: 1,
            starts: january(1),
            ends: january(10),
            holding_paid: 500,
            use_fees: 300,
            credit: 300,
          },
          CycleRow {
            cycle: 2,
            starts: january(11),
            ends: january(20),
            holding_paid: 100,
            use_fees: 0,
            credit: 0,
          },
        ],
      },
    ],
    breaches: [Breach { date: january(12), version: "solo", performers: ["Ana"] }],
    later_entries: 1,
  }
}

test "in the next cycle, rebinding starts over" {
  expect Report.of(lapsed(), january(21)).performers[0].to_rebind
    == Rebinding { needs_consent: true, cycle: 3, amount: 500, cycle_ends: january(30) }
  expect Report.of(lapsed(), january(31)).performers[0].to_rebind is none
}

test "a usable edit is listed with its cost through the horizon" {
  report = Report.of(lapsed(), january(5), january(15))
  expect report.edits[0].is_usable and report.edits[0].bound == ["Ana"]
  expect report.edits[0].upkeep?.cost == 500 and report.cost_of_all == 500
}

test "JSON lists the fees due" {
  expect json.encode(Report.of(lapsed(), january(5), january(15), lists_due: true)).contains(
    `"due":[{"due":"2027-01-11","performer":"Ana","cycle":2,"amount":500.00,"edits":["solo"]}]`
  )
}

test "JSON lists the other fees in the same shape, and leaves them out of the cost" {
  file = Dossier { ..lapsed(), contracts: [contract_for("Ana"), contract_for("Ben", 200)] }
  expect json.encode(Report.of(file, january(1), january(5), lists_due: true)).contains(
    `"cost_of_all":0.00,"due":[],`
      + `"other_due":[{"due":"2027-01-01","performer":"Ben","cycle":1,"amount":200.00,"edits":[]}]`
  )
}

test "JSON calls a version an edit" {
  expect json.encode(Report.of(lapsed(), january(13)))
    .contains(`"breaches":[{"date":"2027-01-12","edit":"solo","performers":["Ana"]}]`)
}

test "an edit isn't usable before its contracts begin or after they end, though nobody is released" {
  file = Dossier {
    title: "Fizz",
    contracts: [
      Contract { ..contract_for("Ana", 0), starts: january(5), ends: january(20) },
      contract_for("Ben", 0),
    ],
    history: [on(1, cut("duet", ["Ana", "Ben"]))],
  }

  expect Report.of(file, january(each(4, 21))).edits == [
    VersionRow { name: "duet", is_usable: false, bound: ["Ben"], not_bound: ["Ana"], upkeep: none },
  ]

  row = Report.of(file, january(each(5, 20))).edits[0]
  expect row.is_usable and row.bound == ["Ana", "Ben"] and row.not_bound.is_empty()
}

// Ana's three fees, one airing and two payments come to max_money. `large` picks which is nearly
// all of it.
fn costliest(large: Int) -> Dossier {
  var amounts: List<Money> = [1, 1, 1, 1]
  amounts[large] = if large == 0 { (max_money - 3).div(3, :down) } else { max_money - 5 }
  amounts[3] += max_money - (amounts[0] * 3 + amounts[1] + amounts[2] + amounts[3])
  [holding_fee, use_fee, held, use_paid] = amounts else panic("there are four")
  Dossier {
    title: "Fizz",
    contracts: [Contract { ..contract_for("Ana", holding_fee), use_fee }],
    history: [
      on(1, cut("solo", ["Ana"])),
      on(1, hold("Ana", 1, held)),
      on(1, air("solo")),
      on(1, pay_use("Ana", use_paid)),
    ],
  }
}

test "the largest total is reported in full, and one cent more is refused" {
  var file = costliest(each(0..4))
  report = Report.of(file, january(1))
  row = report.performers[0]
  expect report.cost_of_all
      + row.cycles[0].holding_paid
      + row.holding_fees_paid
      + row.use_fees
      + row.use_fees_paid
    == max_money
  expect report.edits[0].upkeep?.cost == report.cost_of_all

  file.history.push(on(2, pay_use("Ana", 0.01)))
  expect Report.of(file, january(1)) fails :entry(4, :too_much_money)
}

fn rates_on(day: Int, history: List<dossier.Entry>) -> List<RateRow>? {
  contract = Contract { ..contract_for("Ana"), starts: january(5), ends: january(20) }
  Report.of(
    Dossier { title: "Fizz", contracts: [contract], history },
    january(day),
  ).performers[0].rates
}

test "the rates begin on the contract's first day, and run on past its last" {
  history = [
    on(2, rates_of("Ana", january(each(2, 5)), 600)),
    on(3, rates_of("Ana", january(25), 1, 2)),
  ]
  expect rates_on(3, history) == [
    RateRow { from: january(5), holding_fee: 600, use_fee: 300 },
    RateRow { from: january(25), holding_fee: 1, use_fee: 2 },
  ]
}

test "an entry that changes no rate adds no row, but lists its performer from its date on" {
  history = [on(9, rates_of("Ana", use_fee: 300))]
  expect rates_on(8, history) is none
  expect rates_on(9, history) == [RateRow { from: january(5), holding_fee: 500, use_fee: 300 }]
}

test "JSON has rates only for those who have had new ones" {
  var file = lapsed()
  expect not json.encode(Report.of(file, january(13))).contains("rates")
  file.history.push(on(13, rates_of("Ana", use_fee: 350)))
  expect json.encode(Report.of(file, january(13))).contains(
    `"rates":[{"from":"2027-01-01","holding_fee":500.00,"use_fee":300.00},`
      + `{"from":"2027-01-13","holding_fee":500.00,"use_fee":350.00}]`
  )
}
