import random
import ../tests/support/model
import ../tests/support/samples
import ./grid { max_side }

// Draws the map with n for each near cell, and a space after each row but the last.
fn drawn(rows: Str, depth: Side) -> Text {
  map = Grid.parse(rows.replace(" ", "\n"))
  near = near_cells(map, depth)
  symbols = List.filled_by(near.size, i => if near[i] { u8('n') } else { map.cells[i].symbol })
  symbols.chunks(map.width).map(row => row.utf8_lossy()).join(" ")
}

test "each step goes up, down, left or right" {
  expect drawn("????? ????? ??.?? ????? ?????", 1) == "????? ??n?? ?n.n? ??n?? ?????"
  expect drawn("????? ????? ??.?? ????? ?????", 2) == "??n?? ?nnn? nn.nn ?nnn? ??n??"
}

test "no step goes through a wall, across a corner or off the map" {
  expect drawn(".#? #?? ???", max_side) == ".#? #?? ???"
  expect drawn("?#. ?#? ?#?", max_side) == "?#. ?#n ?#n"
}

test "the steps are counted the long way round a wall" {
  expect drawn(".#? ?#? ???", 5) == ".#? n#n nnn"
}

test "the largest depth stops short in a passage that's longer" {
  var map = Grid.filled(max_side, 3, :unknown)
  for x in 0..max_side - 1 { map.set(x, 1, :blocked) }
  map.set(0, 0, :free)
  near = near_cells(map, max_side)
  expect near.count(is_near => is_near) == max_side
  expect near[2 * max_side - 1] and not near[3 * max_side - 1]
}

test "the near cells are those that a plain model finds" (seed: u32) {
  var rng = random.new(seed)
  map = samples.random_scan(edit rng, 24)
  depth = samples.random_depth(edit rng)
  expected = model.near_cells(map, depth)
  for i, is_near in near_cells(map, depth) {
    expect is_near == expected.has((i % map.width, i / map.width))
  }
}
