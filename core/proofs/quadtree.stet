// Why the tiles of any stage cover the map in order, and give up only what the survey allows.

part of quadtree

// ### The nodes

// Where the node at this index starts. `after` is where whatever follows the last one does.
spec fn start_at(layout: Layout, nodes: [Node], index: Int, after: Square?) -> Square? {
  if 0 <= index < nodes.size { layout.corner(nodes[index].tile().square) } else { after }
}

// The next node is the first of those inside this one.
spec fn is_split(nodes: [Node], index: Int) -> Bool {
  0 <= index < nodes.size - 1
    and nodes[index + 1].x == nodes[index].x
    and nodes[index + 1].y == nodes[index].y
}

spec fn is_tile_of(survey: Survey, node: Node) -> Bool {
  opaque

  survey.layout.nests(node.tile().square)
    and survey.allows(node.tile())
    and node.bits == packet.tile_bits(survey.layout, node.tile())
}

// The node can be sent as a tile, and `end` leads on from it. If it might not be, it's split.
spec fn is_closed(survey: Survey, nodes: [Node], index: Int, after: Square?) -> Bool {
  node = nodes.get(index) else return false
  is_tile_of(survey, node)
    and index < node.end <= nodes.size
    and survey.layout.next(node.tile().square) == start_at(survey.layout, nodes, node.end, after)
    and (node.stage == 0 or is_split(nodes, index))
}

spec fn are_closed(survey: Survey, nodes: [Node], from: Int, after: Square?) -> Bool {
  every index in from..nodes.size { is_closed(survey, nodes, index, after) }
}

spec fn differ_only_in_stages(nodes: [Node], built: [Node]) -> Bool {
  nodes.size == built.size and every i in 0..nodes.size {
    nodes[i] == Node { ..built[i], stage: nodes[i].stage }
      and (nodes[i].stage == built[i].stage or built[i].stage == no_stage)
  }
}

spec fn unstaged(nodes: [Node]) -> Int { nodes.count(node => node.stage == no_stage) }

proof fn stages_keep_closed(survey: Survey, nodes: [Node], built: [Node]) {
  require are_closed(survey, built, 0, none), differ_only_in_stages(nodes, built)
  claim are_closed(survey, nodes, 0, none)
}

// ### Counting packets

spec fn tile_from(nodes: [Node], from: Int, stage: Int) -> Int {
  decreases max(nodes.size - from, 0)
  claim result >= from

  if 0 <= from < nodes.size and nodes[from].stage > stage {
    tile_from(nodes, from + 1, stage)
  } else {
    from
  }
}

// How many more packets the tiles from this node on take, if the current one has this much room.
spec fn packets_from(nodes: [Node], index: Int, stage: Int, capacity: Int, room: Int) -> Int {
  decreases max(nodes.size - index, 0)
  claim 0 <= result <= max(nodes.size - index, 0)

  node = nodes.get(index) else return 0
  next = tile_from(nodes, max(Int(node.end), index + 1), stage)
  if node.bits > room {
    1 + packets_from(nodes, next, stage, capacity, capacity - node.bits)
  } else {
    packets_from(nodes, next, stage, capacity, room - node.bits)
  }
}

pub spec fn Quadtree.packets_needed(self, stage: Int, packet_bytes: Int) -> Int {
  packets_from(
    @nodes,
    tile_from(@nodes, 0, stage),
    stage,
    packet.capacity(@layout, packet_bytes),
    0,
  )
}

// ### Adding a square's nodes

spec fn Builder.has_room_for(self, square: Square) -> Bool {
  @nodes.size + 2 * square.area() <= (1 << 31) + 1 and @merges.size <= @nodes.size
}

spec fn Builder.extends(self, before: Builder) -> Bool {
  before.nodes.size <= @nodes.size
    and before.merges.size <= @merges.size
    and @merges.size - before.merges.size <= @nodes.size - before.nodes.size
    and (every i in 0..before.nodes.size { @nodes[i] == before.nodes[i] })
    and @merges[..before.merges.size] == before.merges
    and every i in before.merges.size..@merges.size { is_split(@nodes, @merges[i].node) }
}

spec fn starts_like(nodes: [Node], index: Int, square: Square) -> Bool {
  0 <= index < nodes.size and nodes[index].x == square.x and nodes[index].y == square.y
}

spec fn Builder.has_added(self, before: Builder, survey: Survey, square: Square) -> Bool {
  @extends(before)
    and @nodes.size < before.nodes.size + 2 * square.area()
    and starts_like(@nodes, before.nodes.size, square)
    and are_closed(survey, @nodes, before.nodes.size, survey.layout.next(square))
}

spec fn Builder.has_pushed(self, before: Builder, layout: Layout, tile: Tile) -> Bool {
  last = before.nodes.size
  @merges == before.merges
    and @nodes.size == last + 1
    and (every i in 0..last { @nodes[i] == before.nodes[i] })
    and @nodes[last].tile() == tile
    and @nodes[last].end == last + 1
    and @nodes[last].bits == packet.tile_bits(layout, tile)
}

// The area of a square's first `count` quarters.
spec fn area_of_quarters(square: Square, count: Int) -> Int {
  quarter = square.area() / 4
  if count <= 0 {
    0
  } else if count == 1 {
    quarter
  } else if count == 2 {
    2 * quarter
  } else if count == 3 {
    3 * quarter
  } else {
    4 * quarter
  }
}

proof fn quarter_has_area(square: Square, index: Int) {
  require square.is_aligned(), square.level > 0, 0 <= index < 4
  claim 4 * square.part(index).area() == square.area() and 4 <= square.area() <= 1 << 30

  claim area_of_quarters(square, index + 1)
    == area_of_quarters(square, index) + square.part(index).area()
}

spec fn Builder.has_added_quarters(
  self,
  before: Builder,
  survey: Survey,
  square: Square,
  count: Int,
) -> Bool {
  @extends(before)
    and if count == 0 {
      @nodes.size == before.nodes.size
    } else {
      @nodes.size + 1 < before.nodes.size + 2 * area_of_quarters(square, count) + Int(count == 1)
        and starts_like(@nodes, before.nodes.size, square)
        and are_closed(survey, @nodes, before.nodes.size, survey.layout.first_from(square, count))
    }
}

proof fn quarter_has_room(
  builder: Builder,
  opened: Builder,
  survey: Survey,
  square: Square,
  index: Int,
) {
  require square.is_aligned(),
    square.level > 0,
    0 <= index < 4,
    builder.has_added_quarters(opened, survey, square, index)
  require opened.nodes.size + 2 * square.area() <= (1 << 31) + 2,
    opened.merges.size <= opened.nodes.size
  claim builder.has_room_for(square.part(index))
  claim 4 * square.part(index).area() == square.area() and square.area() <= 1 << 30
}

proof fn quarter_is_skipped(
  builder: Builder,
  opened: Builder,
  totals: Totals,
  survey: Survey,
  square: Square,
  index: Int,
) {
  spec inside = builder.merges[opened.merges.size..]

  require survey.layout.nests(square),
    square.level > 0,
    0 <= index < 4,
    not survey.layout.has(square.part(index))
  require builder.has_added_quarters(opened, survey, square, index),
    fit_quarters(totals, inside, survey.map, square, index)

  claim builder.has_added_quarters(opened, survey, square, index + 1)
  claim fit_quarters(totals, inside, survey.map, square, index + 1)

  squares.quarter_is(square, index)
  nothing_is_held_off_the_map(survey.map, square.part(index))
}

proof fn quarter_is_added(
  builder: Builder,
  before: Builder,
  opened: Builder,
  survey: Survey,
  square: Square,
  index: Int,
) {
  require survey.layout.nests(square),
    square.level > 0,
    0 <= index < 4,
    survey.layout.has(square.part(index))
  require before.has_added_quarters(opened, survey, square, index),
    builder.has_added(before, survey, square.part(index))
  claim builder.has_added_quarters(opened, survey, square, index + 1)

  spec after = survey.layout.first_from(square, index + 1)
  squares.quarter_is(square, index)
  quarter_has_area(square, index)
  if index > 0 {
    squares.later_quarter_is_largest(survey.layout, square, index)
    prove every i in opened.nodes.size..before.nodes.size {
      is_closed(survey, builder.nodes, i, after)
    }
  }
}

spec fn can_merge(survey: Survey, tile: Tile) -> Bool {
  survey.allows(tile) and is_merged_kind(survey.map, tile)
}

// The merges inside a node have given way to some of themselves, and the node's own.
spec fn Builder.has_merged(self, before: Builder, node: u32, first_inner: Int) -> Bool {
  0 <= first_inner <= before.merges.size
    and first_inner < @merges.size <= before.merges.size + 1
    and @merges[..first_inner] == before.merges[..first_inner]
    and every merge in @merges[first_inner..] {
      merge.node == node or before.merges[first_inner..].has(merge)
    }
}

proof fn merge_closes_square(
  builder: Builder,
  split: Builder,
  opened: Builder,
  before: Builder,
  survey: Survey,
  tile: Tile,
) {
  spec node = before.nodes.size

  require survey.layout.nests(tile.square),
    tile.square.level > 0,
    survey.allows(tile),
    split.nodes.size < 1 << 32
  require opened.has_pushed(before, survey.layout, tile),
    split.has_added_quarters(opened, survey, tile.square, 4)
  require builder.nodes
    == split.nodes.with_item_at(node, Node { ..split.nodes[node], end: u32(split.nodes.size) })
  require builder.has_merged(split, u32(node), before.merges.size)

  claim builder.has_added(before, survey, tile.square)

  spec after = survey.layout.next(tile.square)
  prove every i: Int { is_split(builder.nodes, i) == is_split(split.nodes, i) }

  prove every i in node + 1..builder.nodes.size { is_closed(survey, builder.nodes, i, after) }
}

// ### Why every merge saves some bits, and the totals fit in 32

spec fn saved_by(merges: [Merge]) -> Int {
  claim result >= 0

  merges.sum(merge => Int(merge.saved))
}

spec fn lost_by(merges: [Merge]) -> Int {
  claim result >= 0

  merges.sum(merge => Int(merge.lost))
}

// Even after all its merges, a square takes as many bits as one tile would.
spec fn fit_square(totals: Totals, merges: [Merge], map: Grid, square: Square) -> Bool {
  lost_by(merges) <= totals.floor_area <= square.area()
    and totals.bits < 3 * square.area()
    and totals.bits - saved_by(merges)
      >= Int(square.level > 0) + if holds(map, square, :blocked) { 1 } else { 2 }
    and (square.level > 0
      or Int(holds(map, square, :free))
          + Int(holds(map, square, :blocked))
          + Int(holds(map, square, :unknown))
        == 1)
}

spec fn quarters_hold(map: Grid, square: Square, count: Int, cell: Cell) -> Bool {
  (count > 0 and holds(map, square.part(0), cell))
    or (count > 1 and holds(map, square.part(1), cell))
    or (count > 2 and holds(map, square.part(2), cell))
    or (count > 3 and holds(map, square.part(3), cell))
}

// The fewest bits that the step down and a square's first `count` quarters could take.
spec fn least_bits(map: Grid, square: Square, count: Int) -> Int {
  has_walls = quarters_hold(map, square, count, :blocked)
  if count == 0 {
    1
  } else if square.level > 1 {
    if has_walls { 3 } else { 4 }
  } else {
    max(
      1
        + Int(has_walls)
        + 2 * Int(quarters_hold(map, square, count, :free))
        + 2 * Int(quarters_hold(map, square, count, :unknown)),
      if has_walls { 2 } else { 3 },
    )
  }
}

spec fn fit_quarters(
  totals: Totals,
  merges: [Merge],
  map: Grid,
  square: Square,
  count: Int,
) -> Bool {
  lost_by(merges) <= totals.floor_area <= area_of_quarters(square, count)
    and totals.bits <= 1 + 3 * area_of_quarters(square, count) - min(count, 2)
    and totals.bits - saved_by(merges) >= least_bits(map, square, count)
}

proof fn totals_add_up(
  totals: Totals,
  before: Totals,
  part: Totals,
  earlier: [Merge],
  added: [Merge],
  map: Grid,
  square: Square,
  index: Int,
) {
  require square.is_aligned(), square.level > 0, 0 <= index < 4
  require fit_quarters(before, earlier, map, square, index),
    fit_square(part, added, map, square.part(index))
  require totals.floor_area == before.floor_area + part.floor_area,
    totals.bits == before.bits + part.bits
  claim fit_quarters(totals, earlier + added, map, square, index + 1)

  quarter_has_area(square, index)
}

proof fn quarters_fit_square(
  totals: Totals,
  merges: [Merge],
  survey: Survey,
  square: Square,
  merged: Cell?,
) {
  require square.is_aligned(), square.level > 0, fit_quarters(totals, merges, survey.map, square, 4)
  require if merged is some(cell) { can_merge(survey, Tile { square, cell }) }
  claim fit_square(totals, merges, survey.map, square)
    and area_of_quarters(square, 4) == square.area()
    and square.area() <= 1 << 30
  claim if merged is some(cell) {
    totals.bits - saved_by(merges) > packet.leaf_bits(square.level, cell)
  }

  quarters_hold_the_same(survey.map, square, :free)
  quarters_hold_the_same(survey.map, square, :blocked)
  quarters_hold_the_same(survey.map, square, :unknown)
}

proof fn clipped_area_is_less(layout: Layout, square: Square) {
  require layout.has(square)

  spec rect = layout.clip(square)
  claim 0 <= rect.width * rect.height <= square.area() and (square.level == 0 or square.area() >= 4)
}

// ### Why a merge's price settles

spec fn are_inside(merges: [Merge], whole: Merge) -> Bool {
  saved_by(merges) < whole.saved and lost_by(merges) <= whole.lost
}

spec fn is_cheap(merge: Merge, limit: Merge) -> Bool {
  Int(merge.lost) * limit.saved <= Int(limit.lost) * merge.saved
}

spec fn cheap(merges: [Merge], limit: Merge) -> [Merge] {
  merges.filter(merge => is_cheap(merge, limit))
}

spec fn is_without(rest: Merge, whole: Merge, merges: [Merge]) -> Bool {
  rest.node == whole.node
    and rest.lost == whole.lost - lost_by(merges)
    and rest.saved == whole.saved - saved_by(merges)
}

// `rest` is what's left after the merges up to the last limit, if any, and is no cheaper than that.
spec fn is_rest(rest: Merge, whole: Merge, inside: [Merge], limit: Merge?) -> Bool {
  last = limit else return rest == whole
  last.saved > 0 and is_cheap(last, rest) and is_without(rest, whole, cheap(inside, last))
}

proof fn cheap_are_fewer(merges: [Merge], count: Int, limit: Merge) {
  require 0 <= count <= merges.size
  claim saved_by(cheap(merges[..count], limit)) <= saved_by(merges)
  claim lost_by(cheap(merges[..count], limit)) <= lost_by(merges)
}

proof fn price_is_transitive(a: Merge, b: Merge, c: Merge) {
  require b.saved > 0, is_cheap(a, b), is_cheap(b, c)
  claim is_cheap(a, c)
}

spec fn cheap_before(merges: [Merge], limit: Merge?) -> [Merge] {
  if limit is some(last) { cheap(merges, last) } else { [] }
}

// The merges that a higher limit lets in cost no more than it, taken together.
proof fn limit_lets_in_cheap(merges: [Merge], low: Merge?, high: Merge) {
  require if low is some(last) { last.saved > 0 and is_cheap(last, high) }
  decreases merges.size

  spec saved = saved_by(cheap(merges, high)) - saved_by(cheap_before(merges, low))
  spec lost = lost_by(cheap(merges, high)) - lost_by(cheap_before(merges, low))
  claim saved >= 0 and lost >= 0 and lost * high.saved <= high.lost * saved

  if merges.last() is some(merge) {
    spec earlier = merges[..merges.size - 1]
    limit_lets_in_cheap(earlier, low, high)
    prove merges == earlier + [merge]
    spec earlier_saved = saved_by(cheap(earlier, high)) - saved_by(cheap_before(earlier, low))
    spec earlier_lost = lost_by(cheap(earlier, high)) - lost_by(cheap_before(earlier, low))
    if low is some(last) and is_cheap(merge, last) {
      price_is_transitive(merge, last, high)
      prove saved == earlier_saved and lost == earlier_lost
    } else if is_cheap(merge, high) {
      prove saved == earlier_saved + merge.saved and lost == earlier_lost + merge.lost
    } else {
      prove saved == earlier_saved and lost == earlier_lost
    }
  }
}

proof fn price_rises(remaining: Merge, rest: Merge, whole: Merge, inside: [Merge], limit: Merge?) {
  require rest.saved > 0,
    is_rest(rest, whole, inside, limit),
    is_without(remaining, whole, cheap(inside, rest))
  claim is_cheap(rest, remaining) and (remaining == rest or remaining.saved < rest.saved)

  limit_lets_in_cheap(inside, limit, rest)
}
