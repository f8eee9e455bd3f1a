import random

test "names look alike if they differ in case, outer spaces or how an accent is encoded" {
  (first, second) = each(
    ("30s", "30S"),
    ("30s", "30s "),
    ("  30s", "30S "),
    ("30s", "\t30s\u{a0}"),
    ("Zoë", "ZOË"),
    ("Straße", "STRASSE"),
    ("Weiß", "Weiss"),
    ("Νίκος", "ΝΊΚΟΣ"),
    ("Zoë", "Zoe\u{308}"),
    ("ZOE\u{308} ", "Zoë"),
    ("Vie\u{323}\u{302}t", "Vie\u{302}\u{323}t"),
  )
  var names = Spellings()
  names.add(first)
  expect names.twin_of(second) == first and names.twin_of(first) is none
}

test "several differences are listed together" {
  expect difference("ana  li\u{ad}", "Ana Li")
    == "case, outer spaces, the spaces between words or invisible characters"
  expect difference("Zoe\u{308}  Li", "Zoë Li")
    == "case, outer spaces, how an accent is encoded or the spaces between words"
}

test "any other difference makes two names" {
  (first, second) = each(
    ("30s", "30 s"),
    ("pack shot", "packshot"),
    ("pack shot", "pack\u{200b}shot"),
    ("Işık", "IŞIK"),
    ("30s", "30s."),
    ("Zoë", "Zoe"),
    ("Zoë", "Zoe\u{301}"),
    ("m2", "m²"),
  )
  var names = Spellings()
  names.add(first)
  expect names.twin_of(second) is none
}

fn chars_with(property: Str) -> List<Char> {
  ranges = unicode.property_ranges(property) else panic("Unicode has this property")
  var chars = List<Char>()
  for range in ranges.chunks(2) {
    for code in range[0]..=range[1] {
      chars.push(Char.of(u32(code)) else panic("it's a character"))
    }
  }

  chars
}

const invisibles = chars_with("Default_Ignorable_Code_Point")
const spaces = chars_with("White_Space")

fn run_of(chars: [Char], edit rng: random.Rng) -> Text {
  List.filled_by(1 + rng.below(3), _ => "{chars[rng.below(chars.size)]}").join("")
}

test "no invisible character makes a new name" {
  var names = Spellings()
  names.add("30s")
  for char in invisibles { expect names.twin_of("30s{char}") == "30s" }
}

// The invisible characters go anywhere, such as among spaces or between a letter and its accent.
test "any mix of the differences makes a look-alike, and is put in the right words" {
  has_capitals = each(false, true)
  has_outer_spaces = each(false, true)
  has_split_accents = each(false, true)
  has_odd_gaps = each(false, true)
  has_invisibles = each(false, true)
  var rng = random.new(each(0..30))

  name = "Zoë Thị Việt"
  var typed = if has_capitals { unicode.upper(name) } else { Text(name) }
  if has_split_accents { typed = unicode.nfd(typed) }
  if has_odd_gaps {
    gap = run_of(spaces, edit rng)
    typed = typed.replace(" ", if gap == " " { "  " } else { gap })
  }

  if has_outer_spaces {
    typed = run_of(spaces, edit rng) + typed + run_of(spaces, edit rng)
  }

  if has_invisibles {
    var pieces = typed.char_list().map(char => "{char}")
    for _ in 0..1 + rng.below(8) {
      pieces.insert(rng.below(pieces.size + 1), run_of(invisibles, edit rng))
    }

    typed = pieces.join("")
  }

  if typed == name { return }
  var names = Spellings()
  names.add(name)
  expect names.twin_of(typed) == name and names.twin_of("{typed}s") is none

  words = difference(typed, name)
  expect words.contains("invisible") == has_invisibles
  expect words.contains("between words") == has_odd_gaps
  expect words.contains("accent") == has_split_accents
  expect words.contains("case") == (has_capitals or has_outer_spaces or has_split_accents)
  expect words.contains("outer spaces") == words.contains("case")
}
