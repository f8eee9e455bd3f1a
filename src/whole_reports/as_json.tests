// Whole reports, word for word, as JSON. The order of each object's members is checked too.
import json
import ../dossier { Dossier }
import ../events { Contract }
import ../helpers { air, consent_of, cut, date, dated, hold, rates_of }
import ../report { Report }
import ./fizz { ana, fizz }

fn printed_json(file: Dossier, day: Str, lists_due: Bool = false) -> Text {
  json.pretty(json.encode(Report.of(file, date(day), lists_due: lists_due))) + "\n"
}

test "a released performer has a release date, what rebinding needs, and a breach" {
  file = fizz(
    [ana],
    [
      dated("2026-01-01", cut("30s", ["Ana"])),
      dated("2026-01-01", hold("Ana", 1, 800)),
      dated("2026-02-01", air("30s")),
      dated("2026-04-03", hold("Ana", 2, 800)),
      dated("2026-04-04", air("30s")),
      dated("2026-05-01", consent_of("Ana")),
    ],
  )
  expect printed_json(file, "2026-04-10") == """
    \{
      "title": "Fizz Cola",
      "date": "2026-04-10",
      "edits": [
        \{
          "name": "30s",
          "is_usable": false,
          "bound": [],
          "not_bound": [
            "Ana"
          ]
        }
      ],
      "cost_of_all": 0.00,
      "performers": [
        \{
          "name": "Ana",
          "standing": "released",
          "starts": "2026-01-01",
          "ends": "2026-12-30",
          "current_cycle": 2,
          "released_on": "2026-04-03",
          "to_rebind": \{
            "needs_consent": true,
            "cycle": 2,
            "amount": 0.00,
            "cycle_ends": "2026-07-01"
          },
          "holding_fees_paid": 1600.00,
          "unapplied": 0.00,
          "use_fees": 600.00,
          "credit": 300.00,
          "use_fees_paid": 0.00,
          "use_fees_owed": 300.00,
          "cycles": [
            \{
              "cycle": 1,
              "starts": "2026-01-01",
              "ends": "2026-04-01",
              "holding_paid": 800.00,
              "use_fees": 300.00,
              "credit": 300.00
            },
            \{
              "cycle": 2,
              "starts": "2026-04-02",
              "ends": "2026-07-01",
              "holding_paid": 800.00,
              "use_fees": 0.00,
              "credit": 0.00
            }
          ]
        }
      ],
      "breaches": [
        \{
          "date": "2026-04-04",
          "edit": "30s",
          "performers": [
            "Ana"
          ]
        }
      ],
      "later_entries": 1
    }

    """
}

test "a quote's fee begins with its performer, and a listed fee with its deadline" {
  file = fizz(
    [
      Contract { ..ana, ends: date("2026-07-01") },
      Contract { ..ana, performer: "Ben", starts: date("2026-03-02"), holding_fee: 500 },
    ],
    [
      dated("2026-01-01", cut("30s", ["Ana"])),
      dated("2026-01-01", cut("logo", [])),
      dated("2026-02-01", cut("60s", ["Ana", "Ben"])),
      dated("2026-01-01", hold("Ana", 1, 800)),
      dated("2026-02-01", rates_of("Ana", holding_fee: 900.5)),
    ],
  )
  expect printed_json(file, "2026-03-01", lists_due: true) == """
    \{
      "title": "Fizz Cola",
      "date": "2026-03-01",
      "edits": [
        \{
          "name": "30s",
          "is_usable": true,
          "bound": [
            "Ana"
          ],
          "not_bound": [],
          "upkeep": \{
            "runs_until": "2026-04-02",
            "expires": "2026-07-01",
            "through": "2026-07-01",
            "fees": [
              \{
                "performer": "Ana",
                "cycle": 2,
                "due": "2026-04-02",
                "amount": 900.50
              }
            ],
            "cost": 900.50
          }
        },
        \{
          "name": "logo",
          "is_usable": true,
          "bound": [],
          "not_bound": [],
          "upkeep": \{
            "fees": [],
            "cost": 0.00
          }
        },
        \{
          "name": "60s",
          "is_usable": false,
          "bound": [
            "Ana"
          ],
          "not_bound": [
            "Ben"
          ]
        }
      ],
      "cost_of_all": 900.50,
      "due": [
        \{
          "due": "2026-04-02",
          "performer": "Ana",
          "cycle": 2,
          "amount": 900.50,
          "edits": [
            "30s"
          ]
        }
      ],
      "other_due": [
        \{
          "due": "2026-03-02",
          "performer": "Ben",
          "cycle": 1,
          "amount": 500.00,
          "edits": [
            "60s"
          ]
        }
      ],
      "performers": [
        \{
          "name": "Ana",
          "standing": "bound",
          "starts": "2026-01-01",
          "ends": "2026-07-01",
          "current_cycle": 1,
          "holding_fees_paid": 800.00,
          "unapplied": 0.00,
          "use_fees": 0.00,
          "credit": 0.00,
          "use_fees_paid": 0.00,
          "use_fees_owed": 0.00,
          "cycles": [
            \{
              "cycle": 1,
              "starts": "2026-01-01",
              "ends": "2026-04-01",
              "holding_paid": 800.00,
              "use_fees": 0.00,
              "credit": 0.00
            }
          ],
          "rates": [
            \{
              "from": "2026-01-01",
              "holding_fee": 800.00,
              "use_fee": 300.00
            },
            \{
              "from": "2026-02-01",
              "holding_fee": 900.50,
              "use_fee": 300.00
            }
          ]
        },
        \{
          "name": "Ben",
          "standing": "not_started",
          "starts": "2026-03-02",
          "ends": "2026-12-30",
          "holding_fees_paid": 0.00,
          "unapplied": 0.00,
          "use_fees": 0.00,
          "credit": 0.00,
          "use_fees_paid": 0.00,
          "use_fees_owed": 0.00,
          "cycles": []
        }
      ],
      "breaches": [],
      "later_entries": 0
    }

    """
}
