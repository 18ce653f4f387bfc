// Which species and years are on the wheel, when a journal has more than it can show clearly.
import json { Json }
import storage
import ./calendar { place_of }
import ./notebook
import ./outlook { outlooks_of, wheel_order }
import ./species_names { Spellings }
import ./spiral { Spiral }
import ./wall_clock

pub const most_species = 8
pub const most_years = 12

data Picks { species: List<Text> = [] }
Picks is Json

live saved_picks = storage.slot("picks", Picks {})
var last_year: Int? = none

// A species that's on the wheel only because she chose its row. It isn't saved with her picks.
var guest: Text? = none

pub live all_species = notebook.shown.species()
pub live has_many_species = @all_species.size > most_species
pub live picks = still_seen(@saved_picks.value.species, @all_species)

// A pick may have been saved under a spelling that has since joined another.
fn still_seen(names: [Text], seen: [Text]) -> List<Text> {
  var spellings = Spellings(seen)
  Set.of(names.map(name => spellings.spell(name))).keys().filter(name => seen.has(name))
}

pub live outlooks = outlooks_of(notebook.shown, place_of(wall_clock.current_day))

// Picks only count while the field that changes them is on the page.
live regulars: List<Text> = if not @has_many_species {
  @all_species
} else if not @picks.is_empty() {
  @picks
} else {
  wheel_order(@outlooks)[..most_species].map(it => it.name)
}

pub live shown_guest: Text? = match @guest {
  some(name) if @all_species.has(name) and not @regulars.has(name) => name
  else => none
}

// On a full wheel, a guest displaces the oldest pick, or else the last to get a place.
pub live species: List<Text> = match @shown_guest {
  none => @regulars
  some(name) if @picks.is_empty() => @regulars[..most_species - 1] + [name]
  some(name) => latest(@picks + [name])
}

fn latest(names: [Text]) -> List<Text> { names[max(names.size - most_species, 0)..] }

live years = notebook.shown.days.keys().map(date => date.year)
pub live all_years = Spiral { first_year: @years.min() else 0, last_year: @years.max() else 0 }
pub live shown_years = @all_years.window(most_years, @last_year else @all_years.last_year)

// One too many pushes out the oldest pick.
pub fn pick(names: [Text]) {
  @saved_picks.set(Picks { species: latest(names) })
  @guest = none
}

pub fn bring_onto_wheel(name: Str) {
  if not @species.has(name) { @guest = name }
}

pub fn end_at(year: Int) { @last_year = year }

pub fn bring_into_view(year: Int) {
  if not (@shown_years.first_year <= year <= @shown_years.last_year) { end_at(year) }
}
