// The floor that leads to unexplored space isn't protected, unless a place is put on it.

import radiomap { Encoding, Grid, Place, Side, decode, encode }
import ./support/model
import ./support/sending { radio }

const room = """
  ########????????
  #......#????????
  #......#????????
  #.......????????
  #.......????????
  #......#????????
  #......#????????
  ########????????
  """

const dock = Place { name: "dock", x: 3, y: 3 }
const opening = Place { name: "opening", x: 7, y: 3 }

fn send(places: [Place], packets: Size, depth: Side?) -> Encoding {
  encode(Grid.parse(room), places, 2, radio(packets, bytes: 14), depth)
}

test "a tight budget can wall off the way to unexplored space, with a depth or without" {
  expect "{decode(send([dock], 1, each(none, 2)).packets)}" == """
    ########????????
    ########????????
    ##..####????????
    ##..####????????
    ########????????
    ########????????
    ########????????
    ########????????
    """
}

test "a place in the opening keeps the way to it" {
  depth: Side? = each(none, 2)
  expect send([dock, opening], 1, depth) fails :needs_packets(2)

  received = decode(send([dock, opening], 2, depth).packets)
  expect model.connections(received, 2, [dock, opening]).has(("dock", "opening"))
  expect received.at(8, 3) == :unknown
}
