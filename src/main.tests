// Most of these tests run the real main on a simulated machine.
import random
import tasks
import server/scenarios { CommandResult, run_command, start_command }
import ./dossier { Entry }
import ./events { Contract }
import ./helpers { contract_for, cut, on, rates_of }
import ./money { Money }
import ./schedule { date_of }

const example: [u8] = embed "../examples/rooftop.json"

fn with_tool(scene: fn()) {
  scenarios.run(main, autostart: false, files: [("ad.json", example)], scene)
}

fn example_with(good: Str, bad: Str) -> Text { example.utf8_lossy().replace(good, bad) }

test "the report is printed as JSON, from a file or standard input" with scenarios {
  with_tool(() => {
    printed = run_command("ad.json --json --on 2026-10-01 --through 2026-12-31")
    expect printed.exit_code == 0 and printed.stdout.contains(`"cost_of_all": 1400.00`)
    expect run_command("--json --on 2026-10-01 --through 2026-12-31", input: example.utf8_lossy())
      == printed
  })
}

test "a mistake in the dossier exits with 1, and says where it is" with scenarios {
  with_tool(() => {
    expect run_command("", input: example_with(`"edit": "30s"`, `"edit": "15s"`)) == CommandResult {
      exit_code: 1,
      stderr: "holdfee: \"history[7]\": there's no edit \"15s\" yet\n",
    }

    expect run_command("", input: example_with(`"amount": 100`, `"amount": -100`))
      == CommandResult {
        exit_code: 1,
        stderr: "holdfee: \"history[9].amount\": can't be negative\n",
      }
  })
}

test "each kind of mistake is put in words" with scenarios {
  (good, bad, message) = each(
    (`"Ben", "starts"`, `"Ana", "starts"`, `"contracts[1]": "Ana" already has a contract`),
    (
      `"holding_fee": 600`,
      `"holding_fee": 90000000000000000`,
      `"contracts[2]": the amounts are too large to add up`,
    ),
    (
      `"Ben", "starts"`,
      `" ana", "starts"`,
      `"contracts[1]": " ana" differs from "Ana" only in case or outer spaces`,
    ),
    (
      `"name": "bumper"`,
      `"name": "30S "`,
      `"history[5]": "30S " differs from "30s" only in case or outer spaces`,
    ),
    (`["Ana", "Cy"]`, `["Ana", "Di"]`, `"history[4]": "Di" has no contract`),
    (`["Ana", "Cy"]`, `["Cy", "Cy"]`, `"history[4]": "Cy" is in the cast twice`),
    (`"name": "bumper"`, `"name": "30s"`, `"history[5]": "30s" is cut twice on one day`),
    (
      `"Ben", "cycle": 2`,
      `"Ben", "cycle": 5`,
      `"history[12]": the contract of "Ben" has no cycle 5`,
    ),
  )
  with_tool(() => {
    expect run_command("", input: example_with(good, bad))
      == CommandResult { exit_code: 1, stderr: "holdfee: {message}\n" }
  })
}

test "an accent that's encoded another way is refused, and the message says so" with scenarios {
  input = example_with(`"name": "60s"`, `"name": "Caf\u00e9"`).replace("bumper", `Cafe\u0301`)
  with_tool(() => {
    expect run_command("", input: input) == CommandResult {
      exit_code: 1,
      stderr: "holdfee: \"history[5]\": \"Cafe\u{301}\" differs from \"Caf\u{e9}\" only in case, "
        + "outer spaces or how an accent is encoded\n",
    }
  })
}

test "a recut whose name has a zero-width space is refused, and the message says so"
    with scenarios {
  with_tool(() => {
    expect run_command("", input: example_with("bumper", `30s\u200b`)) == CommandResult {
      exit_code: 1,
      stderr: "holdfee: \"history[5]\": \"30s\u{200b}\" differs from \"30s\" only in "
        + "invisible characters\n",
    }
  })
}

test "a name with other spaces between its words is refused, and the message says so"
    with scenarios {
  input = example_with(`"Ana"`, `"Ana Li"`).replace(`"Ben"`, `"Ana \u00a0Li"`)
  with_tool(() => {
    expect run_command("", input: input) == CommandResult {
      exit_code: 1,
      stderr: "holdfee: \"contracts[1]\": \"Ana \u{a0}Li\" differs from \"Ana Li\" only in "
        + "the spaces between words\n",
    }
  })
}

test "a name that differs in several ways is refused, and the message lists them" with scenarios {
  input = example_with(`"Ana"`, `"Ana Li"`).replace(`"Ben"`, `"ana  li\u00ad"`)
  with_tool(() => {
    expect run_command("", input: input) == CommandResult {
      exit_code: 1,
      stderr: "holdfee: \"contracts[1]\": \"ana  li\u{ad}\" differs from \"Ana Li\" only in "
        + "case, outer spaces, the spaces between words or invisible characters\n",
    }
  })
}

test "a recut that empties a cast is refused on any date, and says what to do" with scenarios {
  entries = """
    "history": [
    \{"date": "2027-01-15", "type": "edit", "name": "30s", "cast": []},
    """
  with_tool(() => {
    command = "--on {each("2026-10-01", "2027-02-01")}"
    expect run_command(command, input: example_with(`"history": [`, entries)) == CommandResult {
      exit_code: 1,
      stderr: "holdfee: \"history[0]\": the recut leaves nobody in \"30s\", "
        + "and a castless cut needs its own name\n",
    }
  })
}

test "each mistake in an extension is put in words" with scenarios {
  (performer, date, ends, message) = each(
    ("Di", "2027-02-01", "2027-12-31", `"Di" has no contract`),
    ("Ana", "2027-02-01", "2027-06-30", `the contract of "Ana" already runs until 2027-06-30`),
    (
      "Ana",
      "2027-08-01",
      "2027-07-31",
      "the extension ends on 2027-07-31, which is before its own date",
    ),
    ("Ana", "2027-01-15", "2027-12-31", `the contract of "Ana" is extended twice on one day`),
  )
  entries = """
    "history": [
    \{"date": "2027-01-15", "type": "extension", "performer": "Ana", "ends": "2027-06-30"},
    \{"date": "{date}", "type": "extension", "performer": "{performer}", "ends": "{ends}"},
    """
  with_tool(() => {
    expect run_command("", input: example_with(`"history": [`, entries))
      == CommandResult { exit_code: 1, stderr: "holdfee: \"history[1]\": {message}\n" }
  })
}

test "each mistake in new rates is put in words" with scenarios {
  (fields, message) = each(
    (`"Di", "use_fee": 1`, `"Di" has no contract`),
    (`"Ben"`, "new rates need a holding_fee or a use_fee"),
    (
      `"Ben", "from": "2027-01-14", "use_fee": 1`,
      "the rates start on 2027-01-14, which is before their own date",
    ),
    (`"Ana", "use_fee": 1`, `"Ana" already has rates with this date and this "from"`),
    (`"Ben", "holding_fee": 92233720368547758`, "the amounts are too large to add up"),
  )
  entries = """
    "history": [
    \{"date": "2027-01-15", "type": "rates", "performer": "Ana", "holding_fee": 900},
    \{"date": "2027-01-15", "type": "rates", "performer": {fields}},
    """
  with_tool(() => {
    expect run_command("", input: example_with(`"history": [`, entries))
      == CommandResult { exit_code: 1, stderr: "holdfee: \"history[1]\": {message}\n" }
  })
}

test "each mistake in a transfer is put in words" with scenarios {
  (fields, message) = each(
    (`"Di", "cycle": 4, "amount": 1`, `"Di" has no contract`),
    (`"Ana", "cycle": 5, "amount": 1`, `the contract of "Ana" has no cycle 5`),
    (`"Ana", "cycle": 2, "amount": 1`, `cycle 2 of "Ana" ended on 2026-11-29`),
    (
      `"Ana", "cycle": 4, "amount": 901`,
      `the transfer is more than the 900.00 that "Ana" has unapplied`,
    ),
    (
      `"Ana", "cycle": 4, "amount": 801`,
      `the transfer is more than the 800.00 that cycle 4 of "Ana" still lacks`,
    ),
  )
  entries = """
    "history": [
    \{"date": "2027-01-15", "type": "holding_payment", "performer": "Ana", "cycle": 1, "amount": 900},
    \{"date": "2027-01-15", "type": "transfer", "performer": {fields}},
    """
  with_tool(() => {
    expect run_command("", input: example_with(`"history": [`, entries))
      == CommandResult { exit_code: 1, stderr: "holdfee: \"history[1]\": {message}\n" }
  })
}

test "a bad command line or a missing file exits with 2" with scenarios {
  with_tool(() => {
    expect run_command("x")
      == CommandResult { exit_code: 2, stderr: "holdfee: \"x\": no such file or folder\n" }
    expect run_command("ad.json --on 2026-10-01 --through 2026-09-30") == CommandResult {
      exit_code: 2,
      stderr: "holdfee: --through is before the report's date, 2026-10-01\n",
    }

    expect run_command("ad.json --on tomorrow").exit_code == 2
    expect run_command("--help").stdout.contains("usage")
  })
}

// Changes one byte of the example, or truncates it there.
test "a damaged dossier causes no panic or hang" (position: u16, new_byte: u8?, date: Date) {
  var input = copy example
  index = Int(position) % input.size
  if new_byte is some(byte) { input[index] = byte } else { input.truncate(index) }
  _ = tasks.isolated(limits: tasks.Limits { cpu: :total(1s), memory: 1 << 28 }, () => {
    layout.text(Report.of(Dossier.parse(input), date)).size catch _ { 0 }
  })
}

test "a reader that goes away ends the tool with 141" with scenarios {
  with_tool(() => {
    process = start_command("ad.json")
    process.close_output()
    expect process.wait_for_exit(1m) == 141
  })
}

const example_report: [u8] = embed "../examples/rooftop.txt"

test "the example's report is laid out for people" with scenarios {
  with_tool(() => {
    expect run_command("ad.json --on 2026-10-01")
      == CommandResult { stdout: example_report.utf8_lossy() }
  })
}

test "with --through, each cost is shown beside the date that it covers" with scenarios {
  with_tool(() => {
    expect run_command("ad.json --on 2026-10-01 --through 2026-12-31").stdout.contains("""
        edit    runs until  to keep until     costs  bound
        30s     2026-11-30  2026-12-31     1,400.00  Ana, Cy
        bumper  2026-12-05  2026-12-31       600.00  Cy
        Keeping them all costs 1,400.00, with each fee counted once.
      """)
  })
}

test "--due lists the fees under the usable edits, as far as --through" with scenarios {
  with_tool(() => {
    expect run_command("ad.json --on 2026-10-01 --through 2026-12-31 --due").stdout.contains("""
        Keeping them all costs 1,400.00, with each fee counted once.

      Holding fees due
        due         performer  cycle  amount  edits
        2026-11-30  Ana            3  800.00  30s
        2026-12-05  Cy             3  600.00  30s, bumper

      Unusable edits
      """)
  })
}

test "with nothing due, the text has no section, and the JSON has empty lists" with scenarios {
  with_tool(() => {
    command = "ad.json --on 2026-10-01 --through 2026-10-01"
    expect run_command("{command} --due") == run_command(command)
    lists = "  \"due\": [],\n  \"other_due\": [],\n"
    expect run_command("{command} --json --due").stdout.replace(lists, "")
      == run_command("{command} --json").stdout
    expect run_command("{command} --json --due").stdout.contains(lists)
  })
}

test "each standing is explained" with scenarios {
  (date, words) = each(
    ("2026-05-31", "Ana  starts on 2026-06-01\n"),
    ("2026-10-20", "Ben  bound, in cycle 2 of"),
    (
      "2026-12-01",
      "Ana  released on 2026-12-01; rebinding needs consent and 800.00 for cycle 3 by",
    ),
    ("2026-12-06", "No edit is usable.\n"),
    ("2027-05-31", "Ana  contract ended on 2027-05-30\n"),
  )
  with_tool(() => {
    expect run_command("ad.json --on {date}").stdout.contains(words)
  })
}

test "a name can't send control codes to the terminal" with scenarios {
  with_tool(() => {
    printed =
      run_command("--on 2026-10-01", input: example_with(each("Ben", "Fizz", "60s"), `\u001b[2J`))
    expect printed.exit_code == 0 and not printed.stdout.has(27)
  })
}

// Ana is in 200 edits, and is never paid. The dates are drawn evenly from the whole calendar, since
// generated ones are seldom far apart.
test "a text report's time and memory don't depend on how many cycles there are" {
  var rng = random.new(each(0..5))
  days = List.filled_by(4, _ => rng.below(2_900_000)).sorted()
  [first, later, horizon, last] = days else panic("there are four")
  today = each(first, later)
  through: Date? = if each(true, false) { date_of(horizon) } else { none }
  fee = each(0, 800)
  contract = Contract {
    ..contract_for("Ana", Money(fee)),
    starts: date_of(first),
    ends: date_of(last),
    cycle_days: each(1, 91),
  }

  history =
    List.filled_by(200, at => Entry { ..on(1, cut("e{at}", ["Ana"])), date: contract.starts })
  file = Dossier { title: "Fizz", contracts: [contract], history }
  limits = tasks.Limits { cpu: :total(1s), memory: 32 << 20 }
  printed =
    tasks.isolated(limits: limits, () => render(file, date_of(today), through, as_json: false))

  // JSON lists each fee, so it has to be as cheap only if there are none.
  if fee == 0 {
    listed =
      tasks.isolated(limits: limits, () => render(file, date_of(today), through, as_json: true))
    expect listed.count(`"fees": []`) == 200
  }

  cycles = ((through else contract.ends).day_number() - first) / contract.cycle_days + 1
  if fee > 0 and today > first {
    expect printed.contains("No edit is usable.")
  } else {
    expect printed.contains("Keeping them all costs {(cycles * fee).with_commas()}.00,")
  }
}

// Ana is held for nothing until the year 9000, and then for 1.00 a day.
test "a text report stays cheap when a contract with no end has new rates" {
  contract = Contract { ..contract_for("Ana"), ends: helpers.date("9999-12-31"), cycle_days: 1 }
  history = List.filled_by(200, at => on(1, cut("e{at}", ["Ana"]))) + [
    on(1, rates_of("Ana", holding_fee: 0)),
    on(2, rates_of("Ana", helpers.date("9000-01-01"), 1)),
  ]
  file = Dossier { title: "Fizz", contracts: [contract], history }
  today = helpers.date(each("2027-01-02", "8999-12-31"))
  limits = tasks.Limits { cpu: :total(1s), memory: 32 << 20 }
  printed = tasks.isolated(limits: limits, () => render(file, today, none, as_json: false))
  expect printed.count(" 9000-01-01  9999-12-31     365,242.00 ") == 200
}
