// Lays a report out as text for people.
import printf
import time { Date }
import unicode { Align }
import ./commercial { Breach }
import ./money { Money }
import ./report { DueRow, PerformerRow, Rebinding, Report, VersionRow }

pub fn text(summary: Report) -> Text {
  sections = [
    "{printf.replace_control_chars(summary.title)}, as of {summary.date}\n",
    usable_edits(summary),
    fees_due("Holding fees due", summary.due else []),
    fees_due("Next fees that no quote includes", summary.other_due else []),
    unusable_edits(summary),
    section("Performers", summary.performers.map(row => [row.name, standing(row)])),
    rates(summary.performers),
    fees(summary.performers),
    section("Airings that weren't allowed", summary.breaches.map(breach_cells)),
    later_entries(summary.later_entries),
  ]
  sections.filter(part => not part.is_empty()).join("\n")
}

fn usable_edits(summary: Report) -> Text {
  rows = summary.edits.filter_map(usable_cells)
  if rows.is_empty() { return "No edit is usable.\n" }

  header: List<Text> = ["edit", "runs until", "to keep until", "costs", "bound"]
  section("Usable edits", [header] + rows, [:left, :left, :left, :right])
    + "  Keeping them all costs {figure(summary.cost_of_all)}, with each fee counted once.\n"
}

fn usable_cells(row: VersionRow) -> List<Text>? {
  quote = try row.upkeep
  [
    row.name,
    date_or_dash(quote.runs_until),
    date_or_dash(quote.through),
    figure(quote.cost),
    names(row.bound),
  ]
}

fn fees_due(title: Str, due: [DueRow]) -> Text {
  rows = with_header(["due", "performer", "cycle", "amount", "edits"], due.map(due_cells))
  section(title, rows, [:left, :left, :right, :right])
}

fn due_cells(fee: DueRow) -> List<Text> {
  ["{fee.due}", fee.performer, "{fee.cycle}", figure(fee.amount), names(fee.edits)]
}

fn unusable_edits(summary: Report) -> Text {
  rows = summary.edits.filter(row => not row.is_usable).map(unusable_cells)
  section("Unusable edits", with_header(["edit", "not under contract", "bound"], rows))
}

fn unusable_cells(row: VersionRow) -> List<Text> {
  [row.name, names(row.not_bound), names(row.bound)]
}

fn standing(row: PerformerRow) -> Text {
  match row.standing {
    :not_started => "starts on {row.starts}"
    :ended => "contract ended on {row.ends}"
    :bound => {
      cycle = row.current_cycle else panic("a bound performer is in a cycle")
      "bound, in cycle {cycle} of a contract that ends on {row.ends}"
    }
    :released => {
      date = row.released_on else panic("a release has a date")
      needs = row.to_rebind else panic("a released performer can be rebound")
      "released on {date}; rebinding needs {still_needed(needs)} by {needs.cycle_ends}"
    }
  }
}

fn still_needed(needs: Rebinding) -> Text {
  var parts = List<Text>()
  if needs.needs_consent { parts.push("consent") }
  if needs.amount > 0 { parts.push("{figure(needs.amount)} for cycle {needs.cycle}") }
  parts.join(" and ")
}

fn rates(performers: [PerformerRow]) -> Text {
  rows =
    with_header(["performer", "from", "holding fee", "use fee"], performers.flat_map(rate_cells))
  section("Rates", rows, [:left, :left, :right, :right])
}

fn rate_cells(row: PerformerRow) -> List<List<Text>> {
  changes = row.rates else return []
  changes.map(rate => [row.name, "{rate.from}", figure(rate.holding_fee), figure(rate.use_fee)])
}

fn fees(performers: [PerformerRow]) -> Text {
  header: List<Text> = [
    "performer", "holding paid", "unapplied", "use fees", "credited", "use paid", "use owed",
  ]
  section("Fees", with_header(header, performers.map(fee_cells)), [
    :left,
    :right,
    :right,
    :right,
    :right,
    :right,
    :right,
  ])
}

fn fee_cells(row: PerformerRow) -> List<Text> {
  amounts = [
    row.holding_fees_paid,
    row.unapplied,
    row.use_fees,
    row.credit,
    row.use_fees_paid,
    row.use_fees_owed,
  ]
  [row.name] + amounts.map(figure)
}

fn breach_cells(breach: Breach) -> List<Text> {
  ["{breach.date}", breach.version, "not under contract: {names(breach.performers)}"]
}

fn later_entries(count: Int) -> Text {
  if count == 0 {
    ""
  } else {
    "Not counted: {count.with_noun("later entry", "later entries")}.\n"
  }
}

// A section with no rows is left out.
fn section(title: Str, rows: [List<Text>], alignments: [Align] = []) -> Text {
  if rows.is_empty() { return "" }
  var lines = "{title}\n"
  for line in unicode.format_table(rows, alignments).lines() { lines.add("  {line}\n") }
  lines
}

fn with_header(header: List<Text>, rows: List<List<Text>>) -> List<List<Text>> {
  if rows.is_empty() { [] } else { [header] + rows }
}

fn figure(amount: Money) -> Text { amount.text().with_commas() }

fn names(listed: [Text]) -> Text {
  if listed.is_empty() { "-" } else { listed.join(", ") }
}

fn date_or_dash(date: Date?) -> Text {
  if date is some(day) { "{day}" } else { "-" }
}
