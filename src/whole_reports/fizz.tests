// The commercial that this folder's tests share. Each of them checks a whole report, word for word,
// or the refusal that comes in its place.
import ../dossier { Dossier, Entry }
import ../events { Contract }
import ../helpers { date }
import ../layout
import ../report { Report }

// Her four cycles start on January 1, April 2, July 2 and October 1, with no days of grace.
pub const ana = Contract {
  performer: "Ana",
  starts: date("2026-01-01"),
  ends: date("2026-12-30"),
  holding_fee: 800,
  use_fee: 300,
}

pub fn fizz(contracts: List<Contract>, history: List<Entry>) -> Dossier {
  Dossier { title: "Fizz Cola", contracts, history }
}

// The defaults are the command's.
pub fn printed(file: Dossier, day: Str, through: Str? = none, lists_due: Bool = false) -> Text {
  layout.text(Report.of(file, date(day), through.map(last => date(last)), lists_due: lists_due))
}
