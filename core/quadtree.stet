// A map as a tree of nested squares.

import ./grid { Cell }
import ./packet
import ./squares { Layout, Square, Tile }
import ./survey { Survey }

// A Tile in a quarter of the space, since a large map has millions of them.
type Node { x: u16, y: u16, level: u8, cell: Cell }

fn Node.tile(self) -> Tile {
  Tile { square: Square { x: @x, y: @y, level: @level }, cell: @cell }
}

// The nodes are in the order that packets use.
pub type Quadtree { pub readonly layout: Layout, nodes: List<Node> }

pub fn Quadtree.new(map: Survey) -> Quadtree {
  var tree = Quadtree { layout: map.layout, nodes: [] }
  tree.add_square(map, map.layout.root())
  tree
}

fn Quadtree.add_square(edit self, map: Survey, square: Square) {
  decreases square.level

  if survey.uniform_cell(map.marks(square)) is some(cell) {
    @nodes.push(Node { x: u16(square.x), y: u16(square.y), level: u8(square.level), cell })
    return
  }

  for index in 0..4 {
    quarter = square.quarter(index)
    if @layout.has(quarter) { @add_square(map, quarter) }
  }
}

pub inline fn Quadtree.each_tile(self, visit: fn(Tile)) {
  for node in @nodes { visit(node.tile()) }
}

pub fn Quadtree.packets(self, packet_bytes: Size) -> List<List<u8>> {
  var packer = packet.Packer.new(@layout, packet_bytes)
  @each_tile(tile => packer.add(tile))
  packer.finish()
}
