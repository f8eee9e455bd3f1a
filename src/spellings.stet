// Finds names that differ only in case, in spacing, in invisible characters or in how an accent is
// encoded. One of them is probably a slip.
import unicode

// A set of names, no two of which look alike.
pub type Spellings { by_key: Map<Text, Text> = Map() }
  claim every key, name in @by_key { key == key_of(name) }

// The ways in which look-alikes can differ. Ignoring accents' encodings ignores case too, and both
// ignore outer spaces.
table Slip   | words: Str {
  accents    | "case, outer spaces, how an accent is encoded"
  case       | "case, outer spaces"
  gaps       | "the spaces between words"
  invisibles | "invisible characters"
}

fn key_of(name: Str) -> Text { ignoring(Slip.all, name) }

// Invisible characters go first, since one can hide an outer space, or split a gap or an accent.
fn ignoring(slips: [Slip], name: Str) -> Text {
  var key = if slips.has(:invisibles) { visible_part(name) } else { Text(name) }
  if slips.has(:gaps) { key = with_plain_gaps(key) }
  if slips.has(:accents) { return unicode.name_key(key) }
  if slips.has(:case) { unicode.fold_full(unicode.trim(key)) } else { key }
}

fn visible_part(name: Str) -> Text {
  unicode.split_where(name, unicode.is_default_ignorable).join("")
}

// Puts one plain space between words, and leaves the outer spaces alone.
fn with_plain_gaps(name: Str) -> Text {
  name.replace(unicode.trim(name), unicode.words(name).join(" "))
}

pub spec fn look_alike(a: Str, b: Str) -> Bool { a != b and key_of(a) == key_of(b) }

// Says how two look-alikes differ, which often can't be seen. It leaves out each slip that isn't
// needed to explain them.
pub fn difference(a: Str, b: Str) -> Text {
  var slips: List<Slip> = copy Slip.all[..]
  for slip in Slip.all {
    fewer = slips.filter(other => other != slip)
    if ignoring(fewer, a) == ignoring(fewer, b) { slips = fewer }
  }

  listed = slips.map(slip => slip.words).join(", ")
  (most, rest) = listed.cut_last(',')
  if rest is some(last) { "{most} or{last}" } else { listed }
}

pub fn Spellings.new() -> Spellings {
  claim every name: Text { not result.has(name) }

  Spellings {}
}

pub spec fn Spellings.has(self, name: Str) -> Bool { @by_key.get(key_of(name)) == name }

// Returns the name in the set that this one looks like, if it's spelled another way.
pub fn Spellings.twin_of(self, name: Str) -> Text? {
  claim if result is some(twin) {
    @has(twin) and look_alike(twin, name)
  } else {
    every other: Text { not (@has(other) and look_alike(other, name)) }
  }

  known = try @by_key.get(key_of(name))
  if known == name { none } else { known }
}

pub fn Spellings.add(edit self, name: Str) {
  proved require every other: Text { not (@has(other) and look_alike(other, name)) }

  claim every other: Text { @has(other) == (other == name or (old self).has(other)) }

  @by_key[key_of(name)] = name
}
