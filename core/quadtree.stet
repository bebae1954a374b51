// A map as nested squares, at every stage of coarsening.
//
// Stage 0 is the exact map. Each later stage merges one more square into a single tile, giving up
// its floor. The merges that lose the least floor for each bit that they save come first, so no
// choice of merges has both fewer bits and more floor than a stage does. (This is the optimal tree
// pruning of Breiman, Friedman, Olshen and Stone.)

import ./grid { Cell }
import ./packet
import ./squares { Layout, Square, Tile }
import ./survey { Survey }

// A square that is a tile or may become one. The fields are narrow since there can be millions.
type Node {
  x: u16,
  y: u16,
  level: u8,
  cell: Cell,
  bits: u8,

  // The first stage at which the square is a tile, unless a larger one has taken it in.
  stage: u32,

  // The index of the first node after those inside this one.
  end: u32,
}

const no_stage = u32.max_value()

fn Node.tile(self) -> Tile {
  Tile { square: Square { x: @x, y: @y, level: @level }, cell: @cell }
}

// The nodes are in the order that packets use, with each before those inside it.
pub type Quadtree { layout: Layout, nodes: List<Node>, pub readonly last_stage: Size }

pub fn Quadtree.new(map: Survey) -> Quadtree {
  var builder = Builder {}
  _ = builder.add_square(map, map.layout.root())
  var nodes = take builder.nodes, merges = take builder.merges

  // The sort is stable, so a merge stays after those inside it that have the same price.
  merges.sort_by_int(merge => merge.price())
  for index, merge in merges { nodes[merge.node].stage = u32(index + 1) }
  Quadtree { layout: map.layout, nodes, last_stage: merges.size }
}

inline fn Quadtree.each_node(self, stage: Size, visit: fn(Node)) {
  require stage <= @last_stage

  var index = 0
  while index < @nodes.size {
    node = @nodes[index]
    if node.stage <= stage {
      visit(node)
      index = node.end
    } else {
      index += 1
    }
  }
}

// A merged tile is never longer than the first tile that it replaces, so this never grows from one
// stage to the next.
pub fn Quadtree.packet_count(self, stage: Size, packet_bytes: Size) -> Int {
  var meter = packet.Meter.new(@layout, packet_bytes)
  @each_node(stage, node => { _ = meter.add(node.bits) })
  meter.count
}

pub fn Quadtree.packets(self, stage: Size, packet_bytes: Size) -> List<List<u8>> {
  var packer = packet.Packer.new(@layout, packet_bytes)
  @each_node(stage, node => packer.add(node.tile()))
  packer.finish().packets
}

// The cells of floor that a square has, and the bits that it takes to send it exactly.
type Totals { floor: Int, bits: Int }

// What merging a node loses and saves, beyond the merges inside it that come earlier.
type Merge { node: u32, lost: u32, saved: u32 }

// The floor lost for each bit saved, in fixed point.
fn Merge.price(self) -> Int { (Int(@lost) << 20) / @saved }

fn Merge.costs_no_more_than(self, other: Merge) -> Bool {
  u64(@lost) * other.saved <= u64(other.lost) * @saved
}

type Builder { nodes: List<Node> = [], merges: List<Merge> = [] }

inline fn Builder.add_square(edit self, map: Survey, square: Square) -> Totals {
  decreases (square.level, 1)

  marks = map.marks(square)

  // allow(deep-input): each call goes down a level, and there are at most `max_level` of them.
  cell = survey.uniform_cell(marks) else return @add_mixed(map, square, survey.merged_cell(marks))
  @add_node(map.layout, Tile { square, cell }, stage: 0)
  rect = map.layout.clip(square)
  Totals {
    floor: if cell == :free { rect.width * rect.height } else { 0 },
    bits: packet.leaf_bits(square.level, cell),
  }
}

fn Builder.add_mixed(edit self, map: Survey, square: Square, merged: Cell?) -> Totals {
  decreases (square.level, 0)

  node = @nodes.size
  first_inner = @merges.size
  if merged is some(cell) {
    @add_node(map.layout, Tile { square, cell }, stage: no_stage)
  }

  var totals = Totals { floor: 0, bits: 1 }
  for index in 0..4 {
    quarter = square.quarter(index)
    if not map.layout.has(quarter) { continue }
    part = @add_square(map, quarter)
    totals = Totals { floor: totals.floor + part.floor, bits: totals.bits + part.bits }
  }

  if merged is some(cell) {
    @nodes[node].end = u32(@nodes.size)
    saved = totals.bits - packet.leaf_bits(square.level, cell)
    @add_merge(Merge { node: u32(node), lost: u32(totals.floor), saved: u32(saved) }, first_inner)
  }

  totals
}

inline fn Builder.add_node(edit self, layout: Layout, tile: Tile, stage: u32) {
  @nodes.push(Node {
    x: u16(tile.square.x),
    y: u16(tile.square.y),
    level: u8(tile.square.level),
    cell: tile.cell,
    bits: u8(packet.tile_bits(layout, tile)),
    stage,
    end: u32(@nodes.size + 1),
  })
}

// `whole` is the merge of an exact square, and the merges from `first_inner` on are inside it.
// Those that are no dearer come before it, so they're taken out of its totals. That raises its
// price, which may let in more of them. The rest are never worth making by themselves, and are
// dropped.
fn Builder.add_merge(edit self, whole: Merge, first_inner: Size) {
  var rest = whole
  loop {
    var remaining = whole
    for inner in @merges[first_inner..] {
      if inner.costs_no_more_than(rest) {
        remaining.lost -= inner.lost
        remaining.saved -= inner.saved
      }
    }

    if remaining == rest { break }
    rest = remaining
  }

  var kept = first_inner
  for index in first_inner..@merges.size {
    @merges[kept] = @merges[index]
    kept += Int(@merges[index].costs_no_more_than(rest))
  }

  @merges.truncate(kept)
  @merges.push(rest)
}
