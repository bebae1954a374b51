// Lists the spots where the robot stands to visit the places.

import ./grid { Grid, Point, Side }
import ./poses { Poses }
import ./route_plan { Place }
import ./travel { covers, fits, has_way }

// `place` is a position in the list of places. One that's in a pinch has a stop on each side.
pub data Stop { place: Size, pose: Point }

// The search has 32 bits for a stop. So many places would take hundreds of gigabytes.
pub const max_stops = (1 << 32) - 1

pub fn too_many_places() -> never { panic("there are billions of places") }

// Returns the stops of each place in turn.
pub fn stops_of(poses: Poses, places: [Place]) -> List<Stop> {
  proved require poses.shows_room(), every place in places { poses.map.has(place.x, place.y) }
  claim never panics except [too_many_places]
  claim result.size <= max_stops
  claim are_stops(poses.map, poses.robot_width, result, places, places.size)

  var stops = List<Stop>()
  for index, place in places {
    invariant stops.size <= max_stops
      and are_stops(poses.map, poses.robot_width, stops, places, index)

    found = poses.stops_at(Point { x: place.x, y: place.y })
    added = found.map(pose => Stop { place: index, pose })
    stops.append(added)
    if stops.size > max_stops { too_many_places() }
  }

  stops
}

pub spec fn reaches_stop(map: Grid, width: Side, stops: [Stop], place: Int, pose: Point) -> Bool {
  any stop in stops { stop.place == place and has_way(map, width, pose, stop.pose) }
}

pub spec fn are_in_order(stops: [Stop], place_count: Int) -> Bool {
  (every stop in stops { stop.place < place_count }) and every j in 0..stops.size {
    every i in 0..j { stops[i].place <= stops[j].place }
  }
}

// The stops are those of the first `count` places, in order. Wherever the robot stands to visit one
// of those, it can get to one of that place's stops.
pub spec fn are_stops(map: Grid, width: Side, stops: [Stop], places: [Place], count: Int) -> Bool {
  count <= places.size
    and are_in_order(stops, count)
    and (every stop in stops {
      fits(map, width, stop.pose) and covers(width, stop.pose, places[stop.place].cell())
    })
    and every place in 0..count {
      every pose: Point {
        if fits(map, width, pose) and covers(width, pose, places[place].cell()) {
          reaches_stop(map, width, stops, place, pose)
        }
      }
    }
}
