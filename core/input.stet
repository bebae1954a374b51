// Checks the places and the doorways that a sender names.

import ./grid { Grid, Rect }
import ./route_plan { Place, have_own_names }
import ./stops { max_stops, too_many_places }

pub type PlaceError = off_map(Text) | same_name(Text)

pub PlaceError is Shown {
  fn text(self) -> Text {
    match self {
      :off_map(name) => "the place {name} is off the map"
      :same_name(name) => "there's more than one place named {name}"
    }
  }
}

// Each place is on the map, and has a name of its own.
pub spec fn are_valid_places(map: Grid, places: [Place]) -> Bool {
  (every place in places { map.has(place.x, place.y) }) and have_own_names(places)
}

pub fn check_places(map: Grid, places: [Place]) fails PlaceError {
  claim succeeds == are_valid_places(map, places)
  claim never panics except [too_many_places]

  if places.size > max_stops { too_many_places() }
  var names = Set<Text>()
  for index, place in places {
    invariant every name: Text {
      names.has(name) == any earlier in places[..index] { earlier.name == name }
    }

    if not map.has(place.x, place.y) { fail :off_map(place.name) }
    if names.has(place.name) { fail :same_name(place.name) }
    names.add(place.name)
  }
}

// The first doorway that has no cells or isn't wholly on the map, by its position in the list.
pub data DoorwayError { index: Size }

pub DoorwayError is Shown {
  fn text(self) -> Text {
    "doorway {@index} has to be at least 1 by 1, and wholly on the map"
  }
}

// Each doorway has some cells, and is wholly on the map.
pub spec fn are_valid_doorways(map: Grid, doorways: [Rect]) -> Bool {
  every doorway in doorways {
    0 <= doorway.x < doorway.x + doorway.width <= map.width
      and 0 <= doorway.y < doorway.y + doorway.height <= map.height
  }
}

pub spec fn is_first_bad_doorway(map: Grid, doorways: [Rect], index: Int) -> Bool {
  0 <= index < doorways.size
    and are_valid_doorways(map, doorways[..index])
    and not are_valid_doorways(map, [doorways[index]])
}

pub fn check_doorways(map: Grid, doorways: [Rect]) fails DoorwayError {
  claim succeeds == are_valid_doorways(map, doorways)
  claim if fails problem { is_first_bad_doorway(map, doorways, problem.index) }
  claim never panics

  for index, doorway in doorways {
    if doorway.width < 1 or doorway.height < 1 or not map.has_rect(doorway) {
      fail DoorwayError { index }
    }
  }
}
