// Puts the findings into an inspector's words.
import ../rules/advice { Change, one_leaf }
import ../rules/bottlenecks { Bottleneck, Squeeze, Way }
import ../rules/close_doors { CloseDoors }
import ../rules/code { Code, Hundredths, Use }
import ../rules/distant_exits { DistantExits }
import ../rules/findings { Findings }
import ../rules/floor { Beyond, Door, Floor, Space }
import ../rules/groups { Group }
import ../rules/spots { Spot }

pub const made_up_warning = "The sample code is made up. This page is no substitute for a real fire code or a fire risk assessment."

pub const code_differs = "The code differs from the sample"

pub fn people(count: Int) -> Text { "{count.with_commas()} {person_or_people(count)}" }

pub fn person_or_people(count: Int) -> Str {
  if count == 1 { "person" } else { "people" }
}

pub fn meters(decimeters: Int) -> Text { "{decimeters / 10}.{decimeters % 10} m" }

// As in "1.05" and "1.1": the second decimal is shown unless it's zero.
pub fn decimals(figure: Hundredths) -> Text {
  full = "{figure}"
  full.strip_suffix("0") else full
}

pub fn sides(space: Space) -> Text { "{decimals(space.length)} × {decimals(space.width)} m" }

pub fn position(at: Spot) -> Text { "{at.wall.name} {decimals(at.along)} m" }

// As in "A, B and C".
pub fn listed(items: [Text]) -> Text {
  last = items.last() else return ""
  if items.size == 1 { last } else { "{items[..items.size - 1].join(", ")} and {last}" }
}

pub fn destination(beyond: Beyond, floor: Floor) -> Text {
  match beyond {
    :outside => "outside"
    :unexplored => "unexplored"
    :space(space) => floor.spaces[space].name
  }
}

pub fn route(door: Door, floor: Floor) -> Text {
  "{floor.spaces[door.from].name} → {destination(door.to, floor)}"
}

pub fn way_out(door: Door, room: Int, floor: Floor) -> Text {
  beyond = door.far_side(room)
  "Door {door.name()}, to {if beyond == :outside { "the " } else { "" }}{destination(beyond, floor)}"
}

pub fn further_on(doors: [Door]) -> Text {
  "Further on: {if doors.size == 1 { "door" } else { "doors" }} {listed(doors.map(door => door.name()))}"
}

pub fn lost_spots(doors: [Door], space: Space) -> Text {
  names = listed(doors.map(door => door.name()))
  if doors.size == 1 {
    "Door {names} lost its spot in {space.name}, whose wall is now too short for it."
  } else {
    "Doors {names} lost their spots in {space.name}, whose walls are now too short for them."
  }
}

pub fn headline(bottleneck: Bottleneck, floor: Floor) -> Text {
  rooms = names_of(bottleneck.rooms, floor)
  match bottleneck.cause {
    :no_way_out => "No way out of {rooms}"
    :long_walk => "The walk from {rooms}"
    :long_dead_end => "The dead end at {rooms}"
    :squeeze(squeeze) => {
      ways = listed(squeeze.ways.map(way => way_name(way, floor)))
      match squeeze.scenario {
        :all_open => "The width of {ways}"
        :without(lost) => "Losing door {floor.doors[lost].name()}"
        :rationed if squeeze.ways is [:door(_)] => "Only one way out, by {ways}"
        :rationed => "No spare exit"
      }
    }
  }
}

pub fn explanation(bottleneck: Bottleneck, floor: Floor, code: Code, findings: Findings) -> Text {
  (routes, network) = (findings.routes[bottleneck.rooms[0]], findings.network)
  match bottleneck.cause {
    :no_way_out => "No route reaches the outside. Locked, unexplored and narrow doors don't count."
    :long_walk => "The nearest exit is {meters(routes.walk else panic("it has a route"))} away, and the code allows {meters(network.longest_walk)}.{placing_hint(floor, code)}"
    :long_dead_end => "It's {meters(routes.dead_end else panic("it has a route"))} to an exit or a choice of routes, and the code allows {meters(network.longest_dead_end)}.{placing_hint(floor, code)}"
    :squeeze(squeeze) => squeeze_explanation(squeeze, bottleneck.behind, floor, findings)
  }
}

fn placing_hint(floor: Floor, code: Code) -> Str {
  may_help = floor.doors.any(door => door.is_usable(code) and door.lacks_a_spot())
  if may_help { " Placing the doors may shorten this." } else { "" }
}

fn squeeze_explanation(squeeze: Squeeze, behind: Group, floor: Floor, findings: Findings) -> Text {
  network = findings.network
  rooms = names_of(groups.members(behind).filter(space => network.places[space].load > 0), floor)
  ways = listed(squeeze.ways.map(way => "{way_name(way, floor)} ({people(way.capacity(network))})"))
  match squeeze.scenario {
    :all_open => "Everyone in {rooms} has to get out by {ways}."
    :without(_) => "Everyone in {rooms} then has to get out by {ways}."
    :rationed if squeeze.ways is [:door(_)] => "Every route from {rooms} goes that way, and only {people(network.allowance)} may depend on one doorway."
    :rationed => "The ways out of {rooms} can't cover for each other, so the limit there is {people(squeeze.people)}. That allows {network.allowance} for each doorway and for each room."
  }
}

fn names_of(spaces: [Int], floor: Floor) -> Text {
  listed(spaces.map(space => copy floor.spaces[space].name))
}

fn way_name(way: Way, floor: Floor) -> Text {
  match way {
    :door(door) => "door {floor.doors[door].name()}"
    :space(space) => floor.spaces[space].name
  }
}

pub fn exits_are_distant(found: DistantExits, floor: Floor, code: Code) -> Text {
  "{floor.spaces[found.room].name} may hold {found.allowed.with_commas()}, but its exits within {code.longest_walk} m carry {found.carried.with_commas()}."
}

pub fn ways_out_are_close(found: CloseDoors, floor: Floor) -> Text {
  "{floor.spaces[found.room].name} may hold {found.allowed.with_commas()}, but its ways out are at most {meters(found.apart)} apart."
}

pub fn instruction(change: Change, floor: Floor) -> Text {
  match change {
    :unlock(door) => "Unlock door {floor.doors[door].name()}"
    :widen(door, width) => "Widen door {floor.doors[door].name()} to {width} mm"
    :add_exit(space, width, place) => {
      exit = "Add an exit of {width} mm to {floor.spaces[space].name}"
      if place is some(middle) {
        "{exit}, in the middle of the {middle.wall.name} wall"
      } else {
        exit
      }
    }
  }
}

// What was tried, when nothing raised the limit.
pub fn fruitless_changes(floor: Floor) -> Text {
  tried = if floor.can_add_door() {
    "unlock one door, to make one up to {one_leaf} mm wider, or to add one exit of {one_leaf} mm"
  } else {
    "unlock one door, or to make one up to {one_leaf} mm wider"
  }

  "It wouldn't help to {tried}. It may take a bigger change, two at once, or a wider corridor or room."
}

pub fn drill_outcome(lost: Door?, crowd: Int, escaped: Int) -> Text {
  loss = if lost is some(door) { "With door {door.name()} lost" } else { "With no door lost" }
  if crowd == 0 { return "Nobody can be let in yet." }
  if escaped == crowd { return "{loss}, everyone gets out: {people(crowd)}." }
  "{loss}, {escaped.with_commas()} of {people(crowd)} get out, leaving {(crowd - escaped).with_commas()} behind."
}

// For the printed report, which has to say what it was tested against.
pub fn code_summary(code: Code) -> Text {
  areas = Use.all.filter_map(use => "{use.label.lower_ascii()} {try code.area_each(use)} m²")
  "Each person needs {decimals(code.door_width_each)} mm of door and {decimals(code.corridor_width_each)} mm of corridor. "
    + "A door counts from {code.narrowest_door} mm, and {people(code.single_exit_allowance)} may depend on one. "
    + "Walks may be {code.longest_walk} m, and dead ends {code.longest_dead_end} m. "
    + "Floor area per person: {listed(areas)}."
}
