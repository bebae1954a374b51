// A map as nested squares, at every stage of coarsening.
//
// Stage 0 is the exact map. Each later stage joins the quarters of one more square into a single
// tile, giving up their floor and hidden space. That saves only a few bits, so some stage nearly
// fills any budget.
//
// A merge is all the stages that it takes to make one square a tile. Those that lose the least
// floor for each bit that they save come first, so when one ends, no choice of merges has both
// fewer bits and more floor. (This is the optimal tree pruning of Breiman, Friedman, Olshen and
// Stone.) Those that give up only hidden space lose no floor, so they come before all the rest.

part proofs/quadtree

import ./grid { Cell, Grid, max_level, max_side }
import ./packet { Broadcast }
import ./squares { Layout, Square, Tile }
import ./survey {
  Survey, holds, is_merged_kind, marks_are_true, marks_say_what_is_held, merged_cell,
  nothing_is_held_off_the_map, quarters_hold_the_same, uniform_cell,
}

// A square that is a tile or may become one. The fields are narrow since there can be millions.
type Node {
  x: u16,
  y: u16,
  level: u8,
  cell: Cell,
  bits: u8,

  // The first stage at which the square is a tile, unless a larger one has taken it in.
  stage: u32,

  // The index of the first node after those inside this one.
  end: u32,
} where x < max_side and y < max_side and level <= max_level

const no_stage = u32.max_value()

fn Node.tile(self) -> Tile {
  Tile { square: Square { x: @x, y: @y, level: @level }, cell: @cell }
}

// The nodes are in the order that packets use, with each before those inside it.
pub type Quadtree {
  pub readonly layout: Layout,
  nodes: List<Node>,
  pub readonly last_stage: Size,
  pub readonly survey: ProofOnly<Survey>,
}
  claim @layout == @survey.layout and @last_stage < 1 << 32
  claim 0 < @nodes.size < 1 << 32 and @layout.corner(@nodes[0].tile().square) == @layout.root()
  claim are_closed(@survey, @nodes, 0, none)

pub fn Quadtree.new(survey: Survey) -> Quadtree {
  claim never panics except ["deep recursion"]
  claim terminates
  claim result.survey == survey

  var builder = Builder {}
  _ = builder.add_square(survey, survey.layout.root())
  var nodes = take builder.nodes, merges = take builder.merges

  // The sort is stable, so a merge stays after those inside it that have the same price.
  merges.sort_by_int(merge => merge.turn(nodes))
  spec built = nodes
  last_stage = set_stages(edit nodes, merges)
  proof stages_keep_closed(survey, nodes, built)
  Quadtree { layout: survey.layout, nodes, last_stage, survey: proof_only(survey) }
}

// Gives each square that has no stage yet one of its own, a merge at a time, and returns the last.
fn set_stages(edit nodes: [Node], merges: [Merge]) -> Size {
  proved require nodes.size < no_stage
  proved require every merge in merges { merge.node < nodes.size }
  proved require every node in nodes { node.end <= nodes.size }
  claim never panics
  claim result <= nodes.size and differ_only_in_stages(nodes, old nodes)

  var stage = 0
  for merge in merges {
    invariant stage + unstaged(nodes) <= nodes.size and differ_only_in_stages(nodes, old nodes)

    // Going backward, a square comes after all those inside it.
    for index in reverse Int(merge.node)..nodes[merge.node].end {
      invariant stage + unstaged(nodes) <= nodes.size and differ_only_in_stages(nodes, old nodes)

      if nodes[index].stage == no_stage {
        stage += 1
        nodes[index].stage = u32(stage)
      }
    }
  }

  stage
}

// Returns the first node from this one on that's a tile at the stage. They all start at one cell.
inline fn Quadtree.first_tile(self, from: Int, stage: Size) -> Size {
  proved require 0 <= from <= @nodes.size
  claim never panics
  claim terminates
  claim from <= result <= @nodes.size and (result == @nodes.size) == (from == @nodes.size)
  claim start_at(@layout, @nodes, result, none) == start_at(@layout, @nodes, from, none)
  claim result == tile_from(@nodes, from, stage)

  var index = from
  while index < @nodes.size and @nodes[index].stage > stage {
    invariant tile_from(@nodes, index, stage) == tile_from(@nodes, from, stage)

    prove is_closed(@survey, @nodes, index, none)
    index += 1
  }

  index
}

// A merged tile is never longer than the first tile that it replaces, so this never grows from one
// stage to the next.
pub fn Quadtree.packet_count(self, stage: Size, packet_bytes: Size) -> Int {
  proved require packet_bytes >= packet.min_bytes(@layout)
  claim never panics
  claim terminates
  claim result == @packets_needed(stage, packet_bytes)

  var meter = packet.Meter.new(@layout, packet_bytes), index = @first_tile(0, stage)
  spec capacity = meter.capacity
  while index < @nodes.size {
    invariant 0 <= meter.count <= index
      and meter.capacity == capacity
      and -256 < meter.room <= capacity
    invariant meter.count + packets_from(@nodes, index, stage, capacity, meter.room)
      == @packets_needed(stage, packet_bytes)
    decreases @nodes.size - index

    node = @nodes[index]
    _ = meter.add(node.bits)
    index = @first_tile(node.end, stage)
  }

  meter.count
}

pub fn Quadtree.packets(self, stage: Size, packet_bytes: Size) -> Broadcast {
  proved require packet_bytes >= packet.min_bytes(@layout)
  claim never panics
  claim terminates
  claim result.is_whole() and result.division.layout == @layout
  claim every tile in result.division.tiles { @survey.allows(tile) }
  claim result.packets.size == @packets_needed(stage, packet_bytes)
  claim every bytes in result.packets { bytes.size <= packet_bytes }

  var packer = packet.Packer.new(@layout, packet_bytes), index = @first_tile(0, stage)
  spec capacity = packer.meter.capacity
  while index < @nodes.size {
    invariant index <= @nodes.size
      and @layout.rest(packer.tiles) == start_at(@layout, @nodes, index, none)
    invariant every tile in packer.tiles { @survey.allows(tile) }
    invariant packer.meter.count + packets_from(@nodes, index, stage, capacity, packer.meter.room)
      == @packets_needed(stage, packet_bytes)
    decreases @nodes.size - index

    prove is_closed(@survey, @nodes, index, none)
    node = @nodes[index]
    packer.add(node.tile())
    index = @first_tile(node.end, stage)
  }

  packer.finish()
}

// The cells of floor that a square has, and the bits that it takes to send it exactly.
type Totals { floor_area: Int, bits: Int }

// What merging a node loses and saves, beyond the merges inside it that come earlier.
type Merge { node: u32, lost: u32, saved: u32 }
  claim @saved > 0

// The floor lost for each bit saved, in fixed point.
fn Merge.price(self) -> Int { (Int(@lost) << 20) / @saved }

// Where the merge comes in the order. Those that lose no floor would all have the same price, so
// they go by size, and a scrap of hidden space is given up before a wide stretch.
inline fn Merge.turn(self, nodes: [Node]) -> Int {
  proved require @node < nodes.size

  if @lost == 0 { Int(nodes[@node].level) - (max_level + 1) } else { @price() }
}

fn Merge.costs_no_more_than(self, other: Merge) -> Bool {
  u64(@lost) * other.saved <= u64(other.lost) * @saved
}

type Builder { nodes: List<Node> = [], merges: List<Merge> = [] }

inline fn Builder.add_square(edit self, survey: Survey, square: Square) -> Totals {
  proved require survey.layout.nests(square), @has_room_for(square)
  decreases (square.level, 1)
  claim never panics except ["deep recursion"]
  claim terminates
  claim @has_added(old self, survey, square)
    and fit_square(result, @merges[old @merges.size..], survey.map, square)

  marks = survey.marks(square)
  proof marks_are_true(survey, square)
  proof marks_say_what_is_held(survey, square)

  // allow(deep-input): each call goes down a level, and there are at most `max_level` of them.
  cell = uniform_cell(marks) else return @add_mixed(survey, square, merged_cell(marks))
  @add_node(survey.layout, Tile { square, cell }, stage: 0)
  rect = survey.layout.clip(square)
  proof clipped_area_is_less(survey.layout, square)
  Totals {
    floor_area: if cell == :free { rect.width * rect.height } else { 0 },
    bits: packet.leaf_bits(square.level, cell),
  }
}

fn Builder.add_mixed(edit self, survey: Survey, square: Square, merged: Cell?) -> Totals {
  proved require survey.layout.nests(square), @has_room_for(square), square.level > 0
  proved require if merged is some(cell) { can_merge(survey, Tile { square, cell }) }
  decreases (square.level, 0)
  claim never panics except ["deep recursion"]
  claim terminates
  claim @has_added(old self, survey, square)
    and fit_square(result, @merges[old @merges.size..], survey.map, square)

  node = @nodes.size
  first_inner = @merges.size
  if merged is some(cell) {
    @add_node(survey.layout, Tile { square, cell }, stage: no_stage)
  }

  spec opened = self
  var totals = Totals { floor_area: 0, bits: 1 }
  for index in 0..4 {
    invariant @has_added_quarters(opened, survey, square, index)
    invariant fit_quarters(totals, @merges[first_inner..], survey.map, square, index)

    spec before = self
    spec totals_before = totals
    proof squares.quarter_is(square, index)
    proof quarter_has_room(self, opened, survey, square, index)
    quarter = square.quarter(index)
    if not survey.layout.has(quarter) {
      proof quarter_is_skipped(self, opened, totals, survey, square, index)
      continue
    }

    part = @add_square(survey, quarter)
    totals = Totals {
      floor_area: totals.floor_area + part.floor_area,
      bits: totals.bits + part.bits,
    }

    proof quarter_is_added(self, before, opened, survey, square, index)
    prove @merges[first_inner..] == before.merges[first_inner..] + @merges[before.merges.size..]
    proof totals_add_up(
      totals,
      totals_before,
      part,
      before.merges[first_inner..],
      @merges[before.merges.size..],
      survey.map,
      square,
      index,
    )
  }

  proof quarters_fit_square(totals, @merges[first_inner..], survey, square, merged)
  spec split = self
  if merged is some(cell) {
    @nodes[node].end = u32(@nodes.size)
    saved = totals.bits - packet.leaf_bits(square.level, cell)
    @add_merge(
      Merge { node: u32(node), lost: u32(totals.floor_area), saved: u32(saved) },
      first_inner,
    )
    proof merge_closes_square(self, split, opened, old self, survey, Tile { square, cell })
  }

  totals
}

inline fn Builder.add_node(edit self, layout: Layout, tile: Tile, stage: u32) {
  proved require layout.nests(tile.square), @nodes.size < 1 << 31
  claim never panics
  claim @has_pushed(old self, layout, tile) and @nodes[old @nodes.size].stage == stage

  proof squares.corner_is_no_smaller(layout, tile.square)
  @nodes.push(Node {
    x: u16(tile.square.x),
    y: u16(tile.square.y),
    level: u8(tile.square.level),
    cell: tile.cell,
    bits: u8(packet.tile_bits(layout, tile)),
    stage,
    end: u32(@nodes.size + 1),
  })
}

// `whole` is the merge of an exact square, and the merges from `first_inner` on are inside it.
// Those that are no dearer come before it, so they're taken out of its totals. That raises its
// price, which may let in more of them. The rest are only worth making as steps of this one,
// and are dropped from the list.
fn Builder.add_merge(edit self, whole: Merge, first_inner: Size) {
  spec inside = (old @merges)[first_inner..]
  proved require first_inner <= @merges.size, @merges.size < 1 << 32
  proved require are_inside(@merges[first_inner..], whole)
  claim never panics
  claim terminates
  claim @nodes == old @nodes and @has_merged(old self, whole.node, first_inner)
  claim saved_by(@merges[first_inner..]) == whole.saved
    and lost_by(@merges[first_inner..]) == whole.lost

  var rest = whole
  spec var limit: Merge? = none
  loop {
    invariant rest.saved > 0 and is_rest(rest, whole, inside, limit)
    decreases rest.saved

    remaining = without_cheap(whole, @merges[first_inner..], rest)
    proof price_rises(remaining, rest, whole, inside, limit)
    if remaining == rest { break }
    spec limit = rest
    rest = remaining
  }

  prove lost_by(cheap(inside, rest)) + rest.lost == whole.lost
    and saved_by(cheap(inside, rest)) + rest.saved == whole.saved
  var kept = first_inner
  for index in first_inner..@merges.size {
    invariant first_inner <= kept <= index and @merges.size == old @merges.size
    invariant @merges[..first_inner] == (old @merges)[..first_inner]
    invariant every i in index..@merges.size { @merges[i] == (old @merges)[i] }
    invariant @merges[first_inner..kept] == cheap(inside[..index - first_inner], rest)

    @merges[kept] = @merges[index]
    kept += Int(@merges[index].costs_no_more_than(rest))
  }

  @merges.truncate(kept)
  @merges.push(rest)
  prove @merges[first_inner..] == cheap(inside, rest) + [rest]
}

// Returns what's left of a merge after those inside it that cost no more than `limit`.
inline fn without_cheap(whole: Merge, inside: [Merge], limit: Merge) -> Merge {
  proved require are_inside(inside, whole)
  claim never panics
  claim is_without(result, whole, cheap(inside, limit))

  var remaining = whole
  for index, inner in inside {
    invariant remaining.saved > 0 and is_without(remaining, whole, cheap(inside[..index], limit))

    proof cheap_are_fewer(inside, index + 1, limit)
    if inner.costs_no_more_than(limit) {
      remaining.lost -= inner.lost
      remaining.saved -= inner.saved
    }
  }

  remaining
}
