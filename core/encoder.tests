test "the final check refuses each kind of broken promise" {
  map = Grid.parse("...#?")
  places = [Place { name: "west", x: 0, y: 0 }, Place { name: "east", x: 1, y: 0 }]
  budget = Budget { packets: 1, packet_bytes: 32 }
  good = encode(map, places, 1, budget)
  expect Encoding { ..good, received: Grid.parse(each("...#?", "..##?", "..?#?")) }.check(
    map, budget,
  )
  expect not good.check(map, Budget { ..budget, packets: 0 })
  expect not good.check(map, Budget { ..budget, packet_bytes: good.packets[0].size - 1 })
  for wrong in ["....?", "...#.", "...??", "...##", ".#.#?", "...#"] {
    expect not Encoding { ..good, received: Grid.parse(wrong) }.check(map, budget)
  }
}
