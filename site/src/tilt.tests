test "tilting toward a species' peak lights it, if the peaks are spread out" {
  peaks: [Slot] = [70, 160, 250, 350]
  sectors = Sectors.facing(peaks) else panic("there are peaks")
  expect peaks.map(peak => sectors.index_at(peak)) == [0, 1, 2, 3]
}

test "species with the same peak each get a part of the rim" {
  sectors = Sectors.facing([100, 100, 100]) else panic("there are peaks")
  expect sectors.run_of(each(0..3)).length == 122
}

expect Sectors.facing([]) is none
