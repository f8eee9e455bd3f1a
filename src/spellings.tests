test "names look alike if they differ only in case or in spaces at either end" {
  (first, second) = each(
    ("30s", "30S"),
    ("30s", "30s "),
    ("  30s", "30S "),
    ("30s", "\t30s\u{a0}"),
    ("Zoë", "ZOË"),
    ("Straße", "STRASSE"),
    ("Νίκος", "ΝΊΚΟΣ"),
  )
  var names = Spellings()
  names.add(first)
  expect names.twin_of(second) == first and names.twin_of(first) is none
}

test "any other difference makes two names" {
  (first, second) = each(
    ("30s", "30 s"),
    ("Ana Li", "Ana  Li"),
    ("30s", "30s."),
    ("Zoë", "Zoe"),
    ("Zoë", "Zoe\u{308}"),
  )
  var names = Spellings()
  names.add(first)
  expect names.twin_of(second) is none
}
