{
  "title": "Fizz Cola: Rooftop",
  "contracts": [
    {"performer": "Ana", "starts": "2026-06-01", "ends": "2027-05-30", "holding_fee": 800, "use_fee": 300},
    {"performer": "Ben", "starts": "2026-06-01", "ends": "2027-05-30", "holding_fee": 800, "use_fee": 300},
    {"performer": "Cy", "starts": "2026-06-01", "ends": "2027-08-29", "holding_fee": 600, "use_fee": 125.50, "grace_days": 5}
  ],
  "history": [
    {"date": "2026-06-01", "type": "holding_payment", "performer": "Ana", "cycle": 1, "amount": 800},
    {"date": "2026-06-01", "type": "holding_payment", "performer": "Ben", "cycle": 1, "amount": 800},
    {"date": "2026-06-01", "type": "holding_payment", "performer": "Cy", "cycle": 1, "amount": 600},
    {"date": "2026-06-15", "type": "edit", "name": "60s", "cast": ["Ana", "Ben", "Cy"]},
    {"date": "2026-06-15", "type": "edit", "name": "30s", "cast": ["Ana", "Cy"]},
    {"date": "2026-06-15", "type": "edit", "name": "bumper", "cast": ["Cy"]},
    {"date": "2026-07-04", "type": "airing", "edit": "60s"},
    {"date": "2026-07-11", "type": "airing", "edit": "30s"},
    {"date": "2026-07-18", "type": "airing", "edit": "30s"},
    {"date": "2026-08-01", "type": "use_payment", "performer": "Ana", "amount": 100},
    {"date": "2026-08-31", "type": "holding_payment", "performer": "Ana", "cycle": 2, "amount": 800},
    {"date": "2026-09-04", "type": "holding_payment", "performer": "Cy", "cycle": 2, "amount": 600},
    {"date": "2026-09-10", "type": "holding_payment", "performer": "Ben", "cycle": 2, "amount": 800},
    {"date": "2026-09-12", "type": "airing", "edit": "60s"},
    {"date": "2026-10-20", "type": "consent", "performer": "Ben"}
  ]
}
