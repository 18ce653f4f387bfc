// Which names are spellings of one species.
import text_search
import unicode

// A phone types a curly apostrophe where a spreadsheet has a straight one, and a Hawaiian name's
// ʻokina is typed in any of these ways.
const other_apostrophes = ["\u{2019}", "\u{2018}", "\u{2bc}", "\u{2bb}", "\u{b4}", "`"]

// Two names are one species if they have the same key. The page shows any run of spaces as one.
pub fn key_of(name: Str) -> Text {
  var key = unicode.name_key(unicode.words(name).join(" "))
  for mark in other_apostrophes { key = key.replace(mark, "'") }
  key
}

pub fn is_among(species: Str, names: [Text]) -> Bool {
  claim result == any name in names { key_of(name) == key_of(species) }

  key = key_of(species)
  names.any(name => key_of(name) == key)
}

// Gives each species one spelling, which is the first that it meets.
pub type Spellings { by_key: Map<Text, Text> }

pub fn Spellings.new(known: [Text]) -> Spellings {
  Spellings { by_key: Map.of(known, name => (key_of(name), name)) }
}

pub fn Spellings.spell(edit self, typed: Str) -> Text {
  @by_key.get_or_insert(key_of(typed), unicode.trim(typed))
}

// Each species once, in an order that ignores case and accents.
pub fn alphabetical(names: [Text]) -> List<Text> {
  Spellings(names).by_key.values().sorted_by(name => text_search.fold(name))
}
