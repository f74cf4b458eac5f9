test "north is up, and east is right" {
  lines = draw(farms.invent(7)).lines().map(line => "{line}")
  expect lines[0] == "   .   .   .   .  15   .  12   6   5"
  expect lines[4] == "   .   .   .   .   P   .   .   .  13"
}

test "every farm is on the map once" (seed: Int) {
  map = draw(farms.invent(seed))
  marks = map.cut_text("P is").0.words().list()
  for number in 1..=16 { expect marks.count(each => each == "{number}") == 1 }
}
