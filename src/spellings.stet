// Finds names that differ only in case, in spaces at either end, or in how an accent is encoded.
// One of them is probably a slip.
import unicode

// A set of names, no two of which look alike.
pub type Spellings { by_key: Map<Text, Text> = Map() }
  claim every key, name in @by_key { key == key_of(name) }

fn key_of(name: Str) -> Text { unicode.name_key(name) }

pub spec fn look_alike(a: Str, b: Str) -> Bool { a != b and key_of(a) == key_of(b) }

// Says how two look-alikes differ. An accent's encoding can't be seen, so it has to be mentioned.
pub fn difference(a: Str, b: Str) -> Str {
  if unicode.fold_full(unicode.trim(a)) == unicode.fold_full(unicode.trim(b)) {
    "case or outer spaces"
  } else {
    "case, outer spaces or how an accent is encoded"
  }
}

pub fn Spellings.new() -> Spellings {
  claim every name: Text { not result.has(name) }

  Spellings {}
}

pub spec fn Spellings.has(self, name: Str) -> Bool { @by_key.get(key_of(name)) == name }

// Returns the name in the set that this one looks like, if it's spelled another way.
pub fn Spellings.twin_of(self, name: Str) -> Text? {
  claim if result is some(twin) {
    @has(twin) and look_alike(twin, name)
  } else {
    every other: Text { not (@has(other) and look_alike(other, name)) }
  }

  known = try @by_key.get(key_of(name))
  if known == name { none } else { known }
}

pub fn Spellings.add(edit self, name: Str) {
  proved require every other: Text { not (@has(other) and look_alike(other, name)) }

  claim every other: Text { @has(other) == (other == name or (old self).has(other)) }

  @by_key[key_of(name)] = name
}
