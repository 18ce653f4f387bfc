// Compares removals, files, logged days and joins with a plain model, which numbers its birds.
import time { Date }
import ./entry { Line, counts_of }
import ./helpers { day }
import ./journal { Journal }
import ./spreadsheet { read_journal }

// In alphabetical order, each with three spellings.
const birds = [
  ["Anna's", "ANNA’S", "annaʻs"],
  ["Émeu", "émeu", "E\u{301}MEU"],
  ["House Wren", "house  wren", "HOUSE\u{a0}WREN"],
]

type Choice = Int where 0 <= it < 3
data Name { bird: Choice, spelling: Choice }
data Row { day: Choice, name: Name, count: Choice }
type Step = remove(Name) | allow(Name) | open(Row, Row, Row) | log(Row) | forget(Choice)

fn Name.written(self) -> Str { birds[@bird][@spelling] }

fn date_of(number: Choice) -> Date { day("2024-03-0{number + 1}") }

fn bird_of(name: Str) -> Int {
  birds.find_where(spellings => spellings.has(name)) else panic("no name is made up")
}

// Each watched day has a count for every bird.
data Model { days: Map<Date, List<Int>> = Map(), is_removed: List<Bool> = [false, false, false] }

fn model_of(journal: Journal) -> Model {
  var model = Model {}
  for name in journal.removed { model.is_removed[bird_of(name)] = true }
  for date, counts in journal.days {
    model.days[date] = [0, 0, 0]
    for name, count in counts { model.days[date][bird_of(name)] += count }
  }

  model
}

test "a removed bird stays out until it's allowed or logged, and no other is touched" (
  steps: List<Step>,
) {
  var journal = Journal {}, model = Model {}
  for step in steps {
    match step {
      :remove(name) => {
        expect journal.days_with(name.written()) == model.days.count((_, it) => it[name.bird] > 0)
        journal.remove(name.written())
        model.is_removed[name.bird] = true
        for _, edit counts in model.days { counts[name.bird] = 0 }
      }
      :allow(name) => {
        journal.allow(name.written())
        model.is_removed[name.bird] = false
      }
      :open(first, second, third) => {
        rows = [first, second, third]
        lines = rows.map(it => "\n{date_of(it.day)},{it.name.written()},{it.count}")
        file = read_journal("Date,Species,Count{lines.join("")}", journal.species(), date_of(2))
        expect journal.left_out_of(file).map(name => bird_of(name)) == [0, 1, 2].filter(
          bird => model.is_removed[bird] and rows.any(it => it.name.bird == bird and it.count > 0)
        )
        journal.apply_file(file)
        for it in rows {
          model.days.get_or_insert(date_of(it.day), [0, 0, 0])[it.name.bird] = 0
        }

        for it in rows {
          if not model.is_removed[it.name.bird] {
            model.days[date_of(it.day)][it.name.bird] += it.count
          }
        }
      }
      :log(row) => {
        line = Line { species: row.name.written(), count: row.count, source: :typed_over }
        journal.log_day(date_of(row.day), counts_of([line]))
        model.days[date_of(row.day)] =
          List.filled_by(3, bird => if bird == row.name.bird { Int(row.count) } else { 0 })
        if row.count > 0 { model.is_removed[row.name.bird] = false }
      }
      :forget(number) => {
        journal.forget(date_of(number))
        model.days.swap_remove(date_of(number))
      }
    }

    expect model_of(journal) == model and journal.removed.size == model.is_removed.count(it => it)
  }
}

type Had = Int where it == 1 or it == 2 or it == 999_999

test "an older journal's spellings join, and their counts add up" (
  rows: List<(Choice, Name, Had)>,
  removed: List<Name>,
) {
  var journal = Journal { removed: removed.map(it => it.written()) }
  for (number, name, count) in rows {
    journal.days.get_or_insert(date_of(number), Map())[name.written()] = count
  }

  var model = model_of(journal)
  for _, edit counts in model.days {
    for bird, edit count in counts {
      count = min(count, 1_000_000)
      if count > 0 { model.is_removed[bird] = false }
    }
  }

  journal.join_spellings()
  expect model_of(journal) == model
  expect journal.species().size == Set.of(rows.map(((_, name, _)) => name.bird)).size
}
