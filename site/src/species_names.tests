import test_tabs
import ./driving { drop, listed, open_file, open_page, remove_species, seasons, stored_journal }
import ./entry { Line, counts_of }
import ./helpers { day, journal_of }
import ./journal { Journal }
import ./spreadsheet { read_journal }

test "a species keeps its first spelling" {
  var spellings = Spellings(["Anna's"])
  expect spellings.spell(" ANNA’S ") == "Anna's"
  expect spellings.spell(" Rufous") == "Rufous"
  expect spellings.spell("rufous") == "Rufous"
}

const spaces = [" ", "  ", "\t", "\n", "\u{a0}", " \u{3000}"]

test "two names are one species exactly when they have the same words" (a: u8, b: u8) {
  names = ["House Wren", "Winter Wren", "House Wren chick", "Housewren"]
  (first, second) = (names[each(0..4)], names[each(0..4)])
  known = first.replace(" ", spaces[a % 6])
  var spellings = Spellings([known])
  typed = " {second} ".upper_ascii().replace(" ", spaces[b % 6])
  expect (spellings.spell(typed) == known) == (first == second)
}

const apostrophes = ["\u{27}", "\u{2019}", "\u{2018}", "\u{2bc}", "\u{2bb}", "\u{b4}", "\u{60}"]
const other_marks = ["", "-", "\u{2032}", "\u{201d}"]

test "in a file, the form and the removed list, just the apostrophes count as each other" {
  marks = apostrophes[..] + other_marks
  (one, other) = (marks[each(0..marks.size)], marks[each(0..marks.size)])
  is_same = one == other or (apostrophes.has(one) and apostrophes.has(other))
  (known, typed) = ("{one}Akiapōlā{one}au", "{other}AKIAPŌLĀ{other}AU")

  text = "Date,Species,Count\n2024-03-01,{known},1\n2024-03-01,{typed},2"
  expect (read_journal(text, [], day("2024-03-01")).species() == [known]) == is_same

  lines = [
    Line { species: known, source: :journal },
    Line { species: typed, count: 1, source: :new_species },
  ]
  expect counts_of(lines).has(known) == is_same

  var journal = Journal {}
  journal.remove(known)
  journal.apply_file(read_journal("Date,{typed}\n2024-03-01,2", [], day("2024-03-01")))
  expect journal.species().is_empty() == is_same
}

const iiwi = "Date,Species,Count\n2024-03-01,'I'iwi,2\n2024-03-02,‘I‘iwi,3"

test "a name with another apostrophe is the same bird, and is left out once that's removed"
    with test_tabs {
  tab = open_page()
  drop(tab, iiwi)
  expect seasons(tab) == ["'I'iwi | Mar 1 – Mar 2 | 5 of 5 sightings | 2 days"]
  tab.click("Undo")
  drop(tab, "Date,Species,Count\n2024-03-01,'I'iwi,2")
  remove_species(tab, "'I'iwi")
  expect open_file(tab, "Date,Species,Count\n2024-03-02,‘I‘iwi,3") == "Read 1 day. Left out 'I'iwi."
  expect seasons(tab) == []
}

test "all seven apostrophes are one, but a name without its apostrophe is another bird"
    with test_tabs {
  tab = open_page()
  names = ["Anna's", "Anna’s", "Anna‘s", "Annaʼs", "Annaʻs", "Anna´s", "Anna`s", "Annas"]
  drop(tab, "Date,Species,Count{names.map(name => "\n2024-03-01,{name},1").join("")}")
  expect seasons(tab)
    == ["Anna's | Mar 1 | 7 of 7 sightings | 1 day", "Annas | Mar 1 | 1 of 1 sighting | 1 day"]
}

test "an older journal's spellings join, and one that has counts leaves the removed list"
    with test_tabs {
  tab = open_page()
  days = `{"2024-03-01":{"'I'iwi":2,"‘I‘iwi":1},"2024-03-02":{"‘I‘iwi":3}}`
  tab.store(:unsent, "journal", "\{\"days\":{days},\"removed\":[]}")
  tab.reload()
  expect seasons(tab) == ["'I'iwi | Mar 1 – Mar 2 | 6 of 6 sightings | 2 days"]

  days_left = `{"2024-03-01":{"‘I‘iwi":1},"2024-03-02":{"‘I‘iwi":3}}`
  tab.store(:unsent, "journal", "\{\"days\":{days_left},\"removed\":[\"'I'iwi\"]}")
  tab.reload()
  expect seasons(tab) == ["‘I‘iwi | Mar 1 – Mar 2 | 4 of 4 sightings | 2 days"]
  expect listed(tab) == "‘I‘iwi |"
  expect open_file(tab, "Date,'I'iwi\n2024-03-02,4") == "Read 1 day, changing 1 count that you had."
  expect stored_journal(tab)
    == journal_of([("2024-03-01", "‘I‘iwi", 1), ("2024-03-02", "‘I‘iwi", 4)])
  expect tab.stored_keys(:unsent) == ["journal"]
}
