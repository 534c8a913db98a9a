test "the last bedroom has only the beds that are needed" {
  design = Design { population: 35, parts: [:bedrooms] }
  expect design.wish_list().map(room => room.beds) == [16, 16, 3]
}

test "vital rooms come first, and the parts take turns as the town grows" {
  design = Design { population: 40, parts: [:pool, :orchards, :farms, :bedrooms] }
  names = design.wish_list().map(room => room.part.name).join(" ")
  expect names == "bedrooms farms bedrooms bedrooms farms orchards pool orchards"
}

expect Design { parts: [] }.wish_list().is_empty()
expect Design { population: 1, parts: [:pool, :pool] }.wish_list().size == 1

test "a count stands in for enough for everyone, and its rooms take the same turns" {
  var design = Design { population: 40, parts: [:pool, :orchards, :docks] }
  design.counts[:pool] = 3
  design.counts[:gym] = 2
  names = design.wish_list().map(room => room.part.name).join(" ")
  expect names == "docks orchards pool orchards pool pool"
}
