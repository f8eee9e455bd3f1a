Fizz Cola: Rooftop, as of 2026-10-01

Usable edits
  edit    runs until  to keep until     costs  bound
  30s     2026-11-30  2027-05-30     2,800.00  Ana, Cy
  bumper  2026-12-05  2027-08-29     1,800.00  Cy
  Keeping them all costs 3,400.00, with each fee counted once.

Unusable edits
  edit  not under contract  bound
  60s   Ben                 Ana, Cy

Performers
  Ana  bound, in cycle 2 of a contract that ends on 2027-05-30
  Ben  released on 2026-09-01; rebinding needs consent by 2026-11-29
  Cy   bound, in cycle 2 of a contract that ends on 2027-08-29

Fees
  performer  holding paid  unapplied  use fees  credited  use paid  use owed
  Ana            1,600.00       0.00  1,200.00  1,100.00    100.00      0.00
  Ben            1,600.00       0.00    600.00    300.00      0.00    300.00
  Cy             1,200.00       0.00    502.00    502.00      0.00      0.00

Airings that weren't allowed
  2026-09-12  60s  not under contract: Ben

Not counted: 1 later entry.
