import random
import ../tests/support/model
import ../tests/support/samples
import ./grid { Grid, Rect, Side }
import ./receiver

fn Quadtree.map_at(self, stage: Size) -> Grid { receiver.decode(@packets(stage, 32).packets) }

fn Quadtree.bits_at(self, stage: Size) -> Int {
  var bits = 0, index = @first_tile(0, stage)
  while @nodes.get(index) is some(node) {
    bits += node.bits
    index = @first_tile(node.end, stage)
  }

  bits
}

fn stages(survey: Survey) -> List<Text> {
  tree = Quadtree.new(survey)
  List.filled_by(tree.last_stage + 1, stage => "{tree.map_at(stage)}".replace("\n", " "))
}

// Returns the stage at which each merge ends.
fn ends_of_merges(survey: Survey) -> List<Int> {
  tree = Quadtree.new(survey)
  var builder = Builder {}
  _ = builder.add_square(survey, survey.layout.root())
  builder.merges.map(merge => Int(tree.nodes[merge.node].stage))
}

// The test that calls this runs both with no depth and with one.
fn random_input(edit rng: random.Rng, longest: Int) -> (Grid, Side?) {
  if each(false, true) {
    (samples.random_scan(edit rng, longest), samples.random_depth(edit rng))
  } else {
    (samples.random_map(edit rng, longest), none)
  }
}

// Tries every way to merge a square, and returns the most floor that each number of bits can keep.
// The cells in `kept` have to stay unknown.
fn every_choice(map: Grid, kept: [(Int, Int)], x: Int, y: Int, side: Int) -> Map<Int, Int> {
  var cells = List<Cell>()
  for row in y..min(y + side, map.height) {
    cells.extend(map.row(row)[min(x, map.width)..min(x + side, map.width)])
  }

  if cells.is_empty() { return Map.of_pairs([(0, 0)]) }
  tile_bits = Int(side > 1) + if cells.has(:blocked) { 1 } else { 2 }
  if Set.of(cells).size == 1 {
    return Map.of_pairs([(tile_bits, cells.count(cell => cell == :free))])
  }

  var best = Map.of_pairs([(1, 0)])
  half = side / 2
  for (left, top) in [(x, y), (x + half, y), (x, y + half), (x + half, y + half)] {
    var sums = Map<Int, Int>()
    for bits, floor in every_choice(map, kept, left, top, half) {
      for other_bits, other_floor in best {
        edit most = sums.get_or_insert(bits + other_bits, 0)
        most = max(most, floor + other_floor)
      }
    }

    best = sums
  }

  has_kept = kept.any(((column, row)) => x <= column < x + side and y <= row < y + side)
  if not (cells.has(:blocked) and has_kept) { _ = best.get_or_insert(tile_bits, 0) }
  best
}

test "the smallest scrap goes first, and joins its neighbors' kind" {
  expect stages(Survey.new(Grid.parse("#.??\n..?.\n#?..\n..?#")))
    == ["#.?? ..?. #?.. ..?#", "#.?? ..?? #?.. ..?#", "##?? ##?? #?.. ..?#"]
}

test "a square with protected floor is never merged" {
  var survey = Survey.new(Grid.parse("#..#\n...."))
  expect stages(survey).last() == "#### ####"
  survey.protect_floor(Rect { x: 1, y: 1, width: 1, height: 1 })
  expect stages(survey) == ["#..# ....", "#.## ..##"]
}

test "hidden space goes before floor, and its smallest squares first" {
  expect stages(Survey.new(Grid.parse("#????#.#\n??????##"), 1)) == [
    "#????#.# ??????##",
    "##???#.# ##????##",
    "##??##.# ##??####",
    "######.# ########",
    "######## ########",
    "######## ########",
    "######## ########",
  ]
}

test "a square with a near cell never becomes wall" {
  map = Grid.parse(".??#")
  expect stages(Survey.new(map, 1)) == [".??#", ".?##", "??##"]
  expect stages(Survey.new(map, 2)) == [".??#", "???#"]
}

test "a doorway keeps its floor and its hidden cells, and its walls cost nothing" {
  map = Grid.parse("#.#?")
  (x, width, coarsest) = each((1, 1, "#.##"), (3, 1, "###?"), (2, 1, "####"), (0, 4, "#.#?"))
  expect stages(Survey.new(map, 1, [Rect { x, y: 0, width, height: 1 }])).last() == coarsest
}

test "when a merge ends, no other choice keeps more floor in as few bits" (seed: u32) {
  var rng = random.new(seed)
  (map, depth) = random_input(edit rng, 16)
  tree = Quadtree.new(Survey.new(map, depth))
  choices = every_choice(map, model.kept_unknown(map, depth), 0, 0, 1 << tree.layout.levels)
  for stage in [0] + ends_of_merges(Survey.new(map, depth)) {
    bits = tree.bits_at(stage)
    floor = model.floor_area(tree.map_at(stage))
    expect choices.get(bits) == floor
    expect choices.all((other_bits, other_floor) => other_bits > bits or other_floor <= floor)
  }

  expect tree.map_at(0) == map
  expect choices.keys().min() == tree.bits_at(tree.last_stage)
}

test "each stage saves a few bits, and no more" (seed: u32) {
  var rng = random.new(seed)
  (map, depth) = random_input(edit rng, 32)
  tree = Quadtree.new(Survey.new(map, depth))
  bits = List.filled_by(tree.last_stage + 1, stage => tree.bits_at(stage))

  // A step down and four quarters take at most 13 bits, and the tile that replaces them at least 2.
  for stage in 1..bits.size { expect 1 <= bits[stage - 1] - bits[stage] <= 11 }
}

test "a later stage never takes more packets" (seed: u32) {
  var rng = random.new(seed)
  (map, depth) = random_input(edit rng, 32)
  tree = Quadtree.new(Survey.new(map, depth))
  size = packet.min_bytes(tree.layout) + rng.below(3)
  counts = List.filled_by(tree.last_stage + 1, stage => tree.packet_count(stage, size))
  expect counts.reversed().is_sorted()
  stage = rng.below(counts.size)
  expect tree.packets(stage, size).packets.size == counts[stage]
}
