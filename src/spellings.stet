// Finds names that differ only in case, in spacing, in invisible characters or in how an accent is
// encoded. One of them is probably a slip.
import unicode

// A set of names, no two of which look alike.
pub type Spellings { by_key: Map<Text, Text> = Map() }
  claim every key, name in @by_key { key == key_of(name) }

// The ways in which look-alikes can differ, in the order that a message lists them.
table Slip     | phrases: List<Text> {
  case_or_ends | ["case", "outer spaces"]
  accents      | ["how an accent is encoded"]
  gaps         | ["the spaces between words"]
  invisibles   | ["invisible characters"]
}

fn key_of(name: Str) -> Text { ignoring(Slip.all, name) }

// Invisible characters go first, since one can hide an outer space, or split a gap or an accent.
fn ignoring(slips: [Slip], name: Str) -> Text {
  var key = if slips.has(:invisibles) { visible_part(name) } else { Text(name) }
  if slips.has(:gaps) { key = with_plain_gaps(key) }
  if slips.has(:accents) { return unicode.name_key(key) }
  if slips.has(:case_or_ends) { unicode.fold_full(unicode.trim(key)) } else { key }
}

fn visible_part(name: Str) -> Text {
  unicode.split_where(name, unicode.is_default_ignorable).join("")
}

// Puts one plain space between words, and leaves the outer spaces alone.
fn with_plain_gaps(name: Str) -> Text {
  name.replace(unicode.trim(name), unicode.words(name).join(" "))
}

pub spec fn look_alike(a: Str, b: Str) -> Bool { a != b and key_of(a) == key_of(b) }

// Says how two look-alikes differ, which often can't be seen.
pub fn difference(a: Str, b: Str) -> Text {
  one_of(slips_between(a, b).flat_map(slip => slip.phrases))
}

// Starts with every slip, and leaves out each one that isn't needed to explain the two names.
fn slips_between(a: Str, b: Str) -> List<Slip> {
  var slips: List<Slip> = copy Slip.all[..]

  // unicode.name_key can't ignore an accent's encoding without ignoring case and outer spaces too.
  // So accents are tried first, and if they're needed, those stay with them.
  for slip in [Slip.accents, :case_or_ends, :gaps, :invisibles] {
    if slip is :case_or_ends and slips.has(:accents) { continue }
    fewer = slips.filter(other => other != slip)
    if ignoring(fewer, a) == ignoring(fewer, b) { slips = fewer }
  }

  slips
}

// Joins phrases as in "a, b or c".
fn one_of(phrases: [Text]) -> Text {
  if phrases.size <= 1 { return phrases.join("") }
  last = phrases.size - 1
  "{phrases[..last].join(", ")} or {phrases[last]}"
}

pub fn Spellings.new() -> Spellings {
  claim every name: Text { not result.has(name) }

  Spellings {}
}

pub spec fn Spellings.has(self, name: Str) -> Bool { @by_key.get(key_of(name)) == name }

// Returns the name in the set that this one looks like, if it's spelled another way.
pub fn Spellings.twin_of(self, name: Str) -> Text? {
  claim if result is some(twin) {
    @has(twin) and look_alike(twin, name)
  } else {
    every other: Text { not (@has(other) and look_alike(other, name)) }
  }

  known = try @by_key.get(key_of(name))
  if known == name { none } else { known }
}

pub fn Spellings.add(edit self, name: Str) {
  proved require every other: Text { not (@has(other) and look_alike(other, name)) }

  claim every other: Text { @has(other) == (other == name or (old self).has(other)) }

  @by_key[key_of(name)] = name
}
