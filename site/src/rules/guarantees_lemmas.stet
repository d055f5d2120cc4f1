part of guarantees

// Every usable door of the first network is in the second, with at least its capacity, and with
// any spots that it had.
pub spec fn is_no_worse(narrow: Network, wide: Network) -> Bool {
  narrow.places == wide.places
    and wide.is_to_scale()
    and narrow.allowance == wide.allowance
    and narrow.longest_walk == wide.longest_walk
    and narrow.longest_dead_end == wide.longest_dead_end
    and narrow.links.size == wide.links.size
    and every door in 0..narrow.links.size { is_no_narrower(narrow.links[door], wide.links[door]) }
}

spec fn is_no_narrower(narrow: Link, wide: Link) -> Bool {
  narrow.capacity == 0
    or narrow.from == wide.from
      and narrow.to == wide.to
      and narrow.capacity <= wide.capacity
      and is_kept(narrow.from_spot, wide.from_spot)
      and is_kept(narrow.to_spot, wide.to_spot)
}

spec fn is_kept(spot: Patch?, later: Patch?) -> Bool { spot is none or later == spot }

pub proof fn placing_is_no_worse(before: Floor, after: Floor, code: Code) {
  require is_placed_further(before, after)
  claim is_no_worse(Network.of(before, code), Network.of(after, code))
}

// A crowd that's safe stays safe when doors are opened up.
pub proof fn stays_safe(narrow: Network, wide: Network, people: [Int]) {
  require is_no_worse(narrow, wide) and is_safe(narrow, people)
  claim is_safe(wide, people)

  prove every space in 0..people.size {
    if safety.is_near_enough(narrow, space) { safety.is_near_enough(wide, space) }
  } by {
    stays_near_enough(narrow, wide, space)
  }

  prove every group: Group {
    every scenario: Scenario {
      outflow(narrow, group, scenario) <= outflow(wide, group, scenario)
    }
  } by {
    outflow_grows(narrow, wide, group, scenario)
  }
}

proof fn outflow_grows(narrow: Network, wide: Network, group: Group, scenario: Scenario) {
  require is_no_worse(narrow, wide)
  claim outflow(narrow, group, scenario) <= outflow(wide, group, scenario)

  prove every place in 0..=narrow.places.size {
    arriving(narrow, group, place, scenario) <= arriving(wide, group, place, scenario)
  } by {
    sum_le(
      range_list(0, narrow.links.size),
      door => carried(narrow, group, place, scenario, door),
      door => carried(wide, group, place, scenario, door),
    )
  }
}

proof fn stays_near_enough(narrow: Network, wide: Network, space: Int) {
  require is_no_worse(narrow, wide) and safety.is_near_enough(narrow, space)
  claim safety.is_near_enough(wide, space)

  prove every group: Group {
    narrow.links.count(link => is_way_out(link, group))
      <= wide.links.count(link => is_way_out(link, group))
  } by {
    ways_out_grow(narrow.links, wide.links, group)
  }

  (few, many) = (safety.ends_of_dead_ends(narrow), safety.ends_of_dead_ends(wide))
  walks_remain(narrow, wide, few, many, space, narrow.longest_dead_end)
  outside = safety.the_outside(narrow)
  walks_remain(narrow, wide, outside, outside, space, narrow.longest_walk)
}

proof fn ways_out_grow(narrow: [Link], wide: [Link], group: Group) {
  require narrow.size == wide.size
  require every door in 0..narrow.size { is_no_narrower(narrow[door], wide[door]) }
  claim narrow.count(link => is_way_out(link, group)) <= wide.count(link => is_way_out(link, group))

  if narrow.size > 0 { ways_out_grow(narrow[1..], wide[1..], group) }
}

pub proof fn walks_remain(
  narrow: Network,
  wide: Network,
  few: [Bool],
  many: [Bool],
  space: Int,
  distance: Int,
) {
  require is_no_worse(narrow, wide) and few.size == many.size
  require every goal in 0..few.size {
    if few[goal] { many[goal] }
  }

  claim if can_walk(narrow, few, space, distance) { can_walk(wide, many, space, distance) }

  if not 0 <= space < narrow.places.size { return }
  (outline, doors) = (narrow.places[space].outline, narrow.links.size)
  prove every column in 0..20 {
    every row in 0..20 {
      if can_walk_from(narrow, few, space, outline.tile(column, row), distance, doors) {
        can_walk_from(wide, many, space, outline.tile(column, row), distance, doors)
      }
    }
  } by {
    tile = outline.tile(column, row)
    a_walk_remains(narrow, wide, few, many, space, tile, tile, distance, distance, doors)
  }
}

proof fn a_walk_remains(
  narrow: Network,
  wide: Network,
  few: [Bool],
  many: [Bool],
  place: Int,
  start: Patch?,
  placed: Patch?,
  distance: Int,
  spare: Int,
  doors: Int,
) {
  require is_no_worse(narrow, wide) and few.size == many.size
  require every goal in 0..few.size {
    if few[goal] { many[goal] }
  }

  require is_kept(start, placed) and distance <= spare
  require if 0 <= place < wide.places.size { wide.places[place].holds(placed) }
  decreases doors
  claim if can_walk_from(narrow, few, place, start, distance, doors) {
    can_walk_from(wide, many, place, placed, spare, doors)
  }

  if doors <= 0 or not 0 <= place < narrow.places.size { return }
  prove every door in 0..narrow.links.size {
    if can_walk_by(narrow, few, place, start, door, distance, doors) {
      can_walk_by(wide, many, place, placed, door, spare, doors)
    }
  } by {
    (link, wider) = (narrow.links[door], wide.links[door])
    if link.beyond(place) is some(next) {
      no_leg_is_longer_than_the_crossing(wide, place, placed, door)
      left = distance - narrow.places[place].leg(start, link.spot_in(place))
      more = spare - wide.places[place].leg(placed, wider.spot_in(place))
      a_walk_remains(
        narrow,
        wide,
        few,
        many,
        next,
        link.spot_in(next),
        wider.spot_in(next),
        left,
        more,
        doors - 1,
      )
    }
  }
}

proof fn no_leg_is_longer_than_the_crossing(
  network: Network,
  place: Int,
  start: Patch?,
  door: Int,
) {
  require network.is_to_scale()
    and 0 <= place < network.places.size
    and 0 <= door < network.links.size
  require network.places[place].holds(start) and network.links[door].beyond(place) is not none
  claim network.places[place].leg(start, network.links[door].spot_in(place))
    <= network.places[place].crossing

  if start is some(one) and network.links[door].spot_in(place) is some(other) {
    patches.parts_are_no_farther(network.places[place].outline.whole(), one, other)
  }
}

pub proof fn nothing_flows(network: Network, group: Group, scenario: Scenario) {
  require every door, link in network.links {
    scenario == :without(door) or not is_way_out(link, group)
  }

  claim outflow(network, group, scenario) == 0

  prove every place in 0..=network.places.size { arriving(network, group, place, scenario) == 0 }
}

proof fn one_ration(network: Network, group: Group, doorway: Int) {
  require 0 <= doorway < network.links.size
  require every door, link in network.links { door == doorway or not is_way_out(link, group) }
  claim outflow(network, group, :rationed) <= network.allowance

  link = network.links[doorway]
  beyond = if has(group, link.from) { link.to } else { link.from }
  places = range_list(0, network.places.size + 1)
  prove every place in places {
    arriving(network, group, place, :rationed) == carried(network, group, place, :rationed, doorway)
  } by {
    sum_differs_at(
      range_list(0, network.links.size),
      doorway,
      door => carried(network, group, place, :rationed, door),
      door => 0,
    )
  }

  sum_differs_at(places, beyond, place => passing(network, group, place, :rationed), place => 0)
}

proof fn crowded_rooms_are_not_small(network: Network, rooms: Group, crowd: [Int]) {
  require crowd.size == network.places.size and are_crowded(network, rooms, crowd)
  claim inside(rooms, crowd) == 0 or inside(rooms, crowd) > safety.allowance_of(network, rooms)
}
