test "names look alike if they differ only in case, outer spaces or how an accent is encoded" {
  (first, second) = each(
    ("30s", "30S"),
    ("30s", "30s "),
    ("  30s", "30S "),
    ("30s", "\t30s\u{a0}"),
    ("Zoë", "ZOË"),
    ("Straße", "STRASSE"),
    ("Weiß", "Weiss"),
    ("Νίκος", "ΝΊΚΟΣ"),
    ("Zoë", "Zoe\u{308}"),
    ("ZOE\u{308} ", "Zoë"),
    ("Vie\u{323}\u{302}t", "Vie\u{302}\u{323}t"),
  )
  var names = Spellings()
  names.add(first)
  expect names.twin_of(second) == first and names.twin_of(first) is none
}

test "any other difference makes two names" {
  (first, second) = each(
    ("30s", "30 s"),
    ("Ana Li", "Ana  Li"),
    ("30s", "30s."),
    ("Zoë", "Zoe"),
    ("Zoë", "Zoe\u{301}"),
    ("m2", "m²"),
  )
  var names = Spellings()
  names.add(first)
  expect names.twin_of(second) is none
}
