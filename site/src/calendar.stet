// The round calendar. Every year has the same 366 slots, and a common year leaves February 29's
// empty, so that a leap day never pushes later dates out of line.
import time { Date }

pub const slots_per_year = 366

// A day of the calendar in no particular year. January 1 is 0, and December 31 is 365.
pub type Slot = Int where 0 <= it < slots_per_year

// A slot in a particular year, counted along the spiral from the start of the year 0.
pub type Place = Int

pub table first_slot_of(month: time.Month) -> Slot {
  1  => 0
  2  => 31
  3  => 60
  4  => 91
  5  => 121
  6  => 152
  7  => 182
  8  => 213
  9  => 244
  10 => 274
  11 => 305
  12 => 335
}

pub fn slot_of(date: Date) -> Slot { first_slot_of(date.month) + date.day - 1 }

pub fn new_year(year: Int) -> Place { year * slots_per_year }

pub fn place_of(date: Date) -> Place {
  claim slot_at(result) == slot_of(date) and year_at(result) == date.year

  new_year(date.year) + slot_of(date)
}

pub fn slot_at(place: Place) -> Slot { place.floor_mod(slots_per_year) }

pub fn year_at(place: Place) -> Int { place.floor_div(slots_per_year) }

fn month_and_day(slot: Slot) -> (time.Month, Int) {
  // No month is longer than 31 days, so this is the right month or the one before it.
  guess = slot / 31 + 1
  month = if guess < 12 and slot >= first_slot_of(guess + 1) { guess + 1 } else { guess }
  (month, slot - first_slot_of(month) + 1)
}

// Returns none for February 29 of a common year.
pub fn date_at(place: Place) -> Date? {
  claim if result is some(date) { place_of(date) == place }

  (month, day) = month_and_day(slot_at(place))
  Date.of(year_at(place), month, day)
}

pub fn is_empty_leap_day(place: Place) -> Bool {
  // A real date never passes for one, or it could count as watched when it wasn't.
  claim every date: Date { place_of(date) != place or not result }
  claim if result { month_and_day(slot_at(place)) == (2, 29) }

  slot_at(place) == first_slot_of(3) - 1 and date_at(place) is none
}

pub proof fn dates_line_up(a: Date, b: Date) {
  claim (slot_of(a) == slot_of(b)) == (a.month == b.month and a.day == b.day)
  claim (slot_of(a) < slot_of(b)) == (a.month < b.month or (a.month == b.month and a.day < b.day))

  // No date is lost or mistaken for another, not even a leap day.
  claim date_at(place_of(a)) == a
}

pub proof fn only_leap_days_are_empty(place: Place, first: Date, last: Date) {
  require place_of(first) <= place <= place_of(last)
  claim if date_at(place) is none {
    is_empty_leap_day(place)
      and place_of(first) < place < place_of(last)
      and date_at(place - 1) is not none
      and date_at(place + 1) is not none
  }
}

pub fn month_name(month: time.Month) -> Text { time.month_names[month - 1].first_bytes(3) }

// Such as "Mar 1".
pub fn slot_name(slot: Slot) -> Text {
  (month, day) = month_and_day(slot)
  "{month_name(month)} {day}"
}

// Such as "Mar 1, 2024".
pub fn date_name(date: Date) -> Text { "{slot_name(slot_of(date))}, {date.year}" }

// A run of whole days, which may go on past December 31 into January.
pub data Run { first: Slot, length: Length }
pub type Length = Int where 1 <= it <= slots_per_year

pub const whole_year = Run { first: 0, length: slots_per_year }

pub fn Run.last(self) -> Slot { slot_at(@first + @length - 1) }

pub fn Run.has(self, slot: Slot) -> Bool {
  claim result == ((slot - @first).floor_mod(slots_per_year) < @length)

  @first <= slot < @first + @length or slot + slots_per_year < @first + @length
}

pub fn Run.crosses_new_year(self) -> Bool { @first + @length > slots_per_year }

// Such as "Nov 3 – Feb 9".
pub fn Run.name(self) -> Text {
  if @length == 1 { slot_name(@first) } else { "{slot_name(@first)} – {slot_name(@last())}" }
}
