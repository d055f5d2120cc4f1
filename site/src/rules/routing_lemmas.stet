part of routing

proof fn those_who_can_leave_fall_little_short(
  network: Network,
  group: Group,
  count: Int,
  lost: Int,
) {
  require can_leave(network, group, group, count)
  claim count <= outflow(network, group, :without(lost)) + network.allowance

  if 0 <= lost < network.links.size {
    a_loss_costs_one_ration(network, group, lost)
  } else {
    prove every place in 0..=network.places.size {
      arriving(network, group, place, :without(lost)) == arriving(network, group, place, :all_open)
    }
  }
}

proof fn a_loss_costs_one_ration(network: Network, group: Group, lost: Int) {
  require 0 <= lost < network.links.size
  claim outflow(network, group, :rationed)
    <= outflow(network, group, :without(lost)) + network.allowance

  (link, places) = (network.links[lost], range_list(0, network.places.size + 1))
  beyond = if has(group, link.from) { link.to } else { link.from }
  prove every place in places {
    arriving(network, group, place, :rationed)
      <= arriving(network, group, place, :without(lost))
        + if place == beyond { network.allowance } else { 0 }
  } by {
    sum_le_but_one(
      network.links.size,
      lost,
      door => carried(network, group, place, :rationed, door),
      door => carried(network, group, place, :without(lost), door),
    )
  }

  sum_le_but_one(
    places.size,
    beyond,
    place => passing(network, group, place, :rationed),
    place => passing(network, group, place, :without(lost)),
  )
}

proof fn sum_le_but_one(count: Int, at: Int, f: fn(Int) -> Int, g: fn(Int) -> Int) {
  require 0 <= at < count and every index in 0..count { index == at or f(index) <= g(index) }
  claim range_list(0, count).sum(f) - f(at) <= range_list(0, count).sum(g) - g(at)

  sum_differs_at(range_list(0, count), at, f, index => if index == at { g(at) } else { f(index) })
}

// The floor as nodes and arcs. Each place is the node with its own number. A space also has a
// threshold, where its doors let people in, and from which one arc has its throughput. Those who
// are stranded go to the refuge, whose one arc to the outside has room for as many as may be.
const refuge = 31

spec fn threshold(space: Int) -> Int { 16 + space }

spec fn way_into(network: Network, place: Int) -> Int {
  if 0 <= place < network.places.size { threshold(place) } else { place }
}

spec fn forward(network: Network, lost: Int?, door: Int) -> Arc {
  link = network.links.get(door) else return Arc { from: 0, to: 0, capacity: 0 }
  capacity = if lost == door { 0 } else { link.capacity }
  Arc { from: link.from, to: way_into(network, link.to), capacity }
}

spec fn backward(network: Network, lost: Int?, door: Int) -> Arc {
  link = network.links.get(door) else return Arc { from: 0, to: 0, capacity: 0 }
  capacity = if lost == door or link.to == network.places.size { 0 } else { link.capacity }
  Arc { from: link.to, to: way_into(network, link.from), capacity }
}

spec fn crossing(network: Network, space: Int) -> Arc {
  Arc { from: threshold(space), to: space, capacity: network.places.get(space)?.throughput else 0 }
}

spec fn staying(people: [Int], space: Int) -> Arc {
  Arc { from: space, to: refuge, capacity: people.get(space) else 0 }
}

spec fn excusing(network: Network, lost: Int?) -> Arc {
  Arc { from: refuge, to: network.places.size, capacity: may_strand(network, lost) }
}

spec fn arcs_of(network: Network, people: [Int], lost: Int?) -> [Arc] {
  (doors, spaces) = (range_list(0, network.links.size), range_list(0, network.places.size))
  doors.map(door => forward(network, lost, door))
    + doors.map(door => backward(network, lost, door))
    + spaces.map(space => crossing(network, space))
    + spaces.map(space => staying(people, space))
    + [excusing(network, lost)]
}

spec fn are_the_arcs(network: Network, people: [Int], lost: Int?, arcs: [Arc]) -> Bool {
  (doors, spaces) = (network.links.size, network.places.size)
  arcs.size == 2 * doors + 2 * spaces + 1
    and (every door in 0..doors {
      arcs[door] == forward(network, lost, door)
        and arcs[doors + door] == backward(network, lost, door)
    })
    and (every space in 0..spaces {
      arcs[2 * doors + space] == crossing(network, space)
        and arcs[2 * doors + spaces + space] == staying(people, space)
    })
    and arcs[2 * doors + 2 * spaces] == excusing(network, lost)
}

// A sum over the arcs is a sum over each kind of arc.
proof fn sum_by_kinds(
  doors: Int,
  spaces: Int,
  term: fn(Int) -> Int,
  first: fn(Int) -> Int,
  second: fn(Int) -> Int,
  third: fn(Int) -> Int,
  fourth: fn(Int) -> Int,
) {
  require doors >= 0 and spaces >= 0
  require every door in 0..doors {
    first(door) == term(door) and second(door) == term(doors + door)
  }

  require every space in 0..spaces {
    third(space) == term(2 * doors + space) and fourth(space) == term(2 * doors + spaces + space)
  }

  claim range_list(0, 2 * doors + 2 * spaces + 1).sum(term)
    == range_list(0, doors).sum(first)
      + range_list(0, doors).sum(second)
      + range_list(0, spaces).sum(third)
      + range_list(0, spaces).sum(fourth)
      + term(2 * doors + 2 * spaces)

  sum_goes_on(doors, doors, term, second)
  sum_goes_on(2 * doors, spaces, term, third)
  sum_goes_on(2 * doors + spaces, spaces, term, fourth)
}

proof fn sum_goes_on(start: Int, count: Int, term: fn(Int) -> Int, later: fn(Int) -> Int) {
  require start >= 0 and count >= 0 and every step in 0..count { later(step) == term(start + step) }
  claim range_list(0, start + count).sum(term)
    == range_list(0, start).sum(term) + range_list(0, count).sum(later)

  if count > 0 { sum_goes_on(start, count - 1, term, later) }
}

spec fn waiting_of(people: [Int]) -> [Int] {
  range_list(0, flows.node_count).map(node => people.get(node) else 0)
}

spec fn is_crowd(network: Network, people: [Int]) -> Bool {
  people.size == network.places.size and every count in people { count >= 0 }
}

proof fn it_is_a_problem(network: Network, people: [Int], lost: Int?) {
  require is_crowd(network, people)
  claim flows.is_problem(arcs_of(network, people, lost), waiting_of(people))
  claim are_the_arcs(network, people, lost, arcs_of(network, people, lost))
}

spec fn spaces_in(set: Nodes, count: Int) -> Group {
  require 0 <= count < 16
  claim result < 1 << count
  claim every place in 0..16 { has(result, place) == (place < count and is_in(set, place)) }

  Group.wrap(set) & ((Group(1) << count) - 1)
}

proof fn a_set_has_enough(network: Network, people: [Int], lost: Int?, arcs: [Arc], set: Nodes) {
  require is_crowd(network, people) and are_the_arcs(network, people, lost, arcs)
  require not is_in(set, people.size)
  require shortfall(network, people, lost, spaces_in(set, people.size)) <= may_strand(network, lost)
  claim waiting_in(set, waiting_of(people)) <= capacity_out(set, arcs)

  group = spaces_in(set, people.size)
  a_set_has_its_group(people, set)
  capacity_by_kinds(network, people, lost, arcs, set)
  outflow_crosses_the_set(network, lost, set, group)
  outflow_is_never_negative(network, group, scenario_for(lost))
}

proof fn outflow_is_never_negative(network: Network, group: Group, scenario: Scenario) {
  claim outflow(network, group, scenario) >= 0

  prove every place in 0..=network.places.size { arriving(network, group, place, scenario) >= 0 }
}

proof fn a_set_has_its_group(people: [Int], set: Nodes) {
  require people.size < 16

  spec count = inside(spaces_in(set, people.size), people)
  claim waiting_in(set, waiting_of(people)) == count
  claim range_list(0, people.size).sum(space => staying(people, space).capacity_out_of(set))
    == if is_in(set, refuge) { 0 } else { count }

  sum_of_the_first(flows.node_count, people.size, node => if is_in(set, node) {
    waiting_of(people).get(node) else 0
  } else {
    0
  })
}

proof fn capacity_by_kinds(network: Network, people: [Int], lost: Int?, arcs: [Arc], set: Nodes) {
  require are_the_arcs(network, people, lost, arcs)

  spec doors = range_list(0, network.links.size)
  spec spaces = range_list(0, network.places.size)
  claim capacity_out(set, arcs)
    == doors.sum(door => forward(network, lost, door).capacity_out_of(set))
      + doors.sum(door => backward(network, lost, door).capacity_out_of(set))
      + spaces.sum(space => crossing(network, space).capacity_out_of(set))
      + spaces.sum(space => staying(people, space).capacity_out_of(set))
      + excusing(network, lost).capacity_out_of(set)

  prove capacity_out(set, arcs)
    == range_list(0, arcs.size).sum(index => capacity_at(arcs, index, set))
  sum_by_kinds(
    network.links.size,
    network.places.size,
    index => capacity_at(arcs, index, set),
    door => forward(network, lost, door).capacity_out_of(set),
    door => backward(network, lost, door).capacity_out_of(set),
    space => crossing(network, space).capacity_out_of(set),
    space => staying(people, space).capacity_out_of(set),
  )
}

spec fn capacity_at(arcs: [Arc], index: Int, set: Nodes) -> Int {
  if 0 <= index < arcs.size { arcs[index].capacity_out_of(set) } else { 0 }
}

proof fn sum_of_the_first(count: Int, first: Int, f: fn(Int) -> Int) {
  require 0 <= first <= count and every index in first..count { f(index) == 0 }
  claim range_list(0, count).sum(f) == range_list(0, first).sum(f)

  if first < count { sum_of_the_first(count - 1, first, f) }
}

// What a door carries from the group to a place, if that takes people out of the set.
spec fn escaping(
  network: Network,
  lost: Int?,
  set: Nodes,
  group: Group,
  place: Int,
  door: Int,
) -> Int {
  if is_in(set, way_into(network, place)) {
    0
  } else {
    carried(network, group, place, scenario_for(lost), door)
  }
}

proof fn outflow_crosses_the_set(network: Network, lost: Int?, set: Nodes, group: Group) {
  require not is_in(set, network.places.size) and group == spaces_in(set, network.places.size)
  claim outflow(network, group, scenario_for(lost))
    <= range_list(0, network.links.size)
        .sum(door => forward(network, lost, door).capacity_out_of(set))
      + range_list(0, network.links.size)
        .sum(door => backward(network, lost, door).capacity_out_of(set))
      + range_list(0, network.places.size)
        .sum(space => crossing(network, space).capacity_out_of(set))

  (doors, places) = (range_list(0, network.links.size), range_list(0, network.places.size + 1))
  prove every place in places {
    passing(network, group, place, scenario_for(lost))
      <= doors.sum(door => escaping(network, lost, set, group, place, door))
        + crossing(network, place).capacity_out_of(set)
  }

  prove every door in doors {
    places.sum(place => escaping(network, lost, set, group, place, door))
      <= forward(network, lost, door).capacity_out_of(set)
        + backward(network, lost, door).capacity_out_of(set)
  } by {
    link = network.links[door]
    beyond = if has(group, link.from) { link.to } else { link.from }
    sum_differs_at(
      places,
      beyond,
      place => escaping(network, lost, set, group, place, door),
      _ => 0,
    )
  }

  prove outflow(network, group, scenario_for(lost))
    <= places.sum(place => doors.sum(door => escaping(network, lost, set, group, place, door)))
      + places.sum(place => crossing(network, place).capacity_out_of(set))
  prove doors.sum(door => places.sum(place => escaping(network, lost, set, group, place, door)))
    <= doors.sum(door => forward(network, lost, door).capacity_out_of(set))
      + doors.sum(door => backward(network, lost, door).capacity_out_of(set))
  prove places.sum(place => crossing(network, place).capacity_out_of(set))
    == range_list(0, network.places.size)
      .sum(place => crossing(network, place).capacity_out_of(set))

  sum_by_rows_or_columns(
    places,
    doors,
    (place, door) => escaping(network, lost, set, group, place, door),
    place => doors.sum(door => escaping(network, lost, set, group, place, door)),
    door => places.sum(place => escaping(network, lost, set, group, place, door)),
  )
}

// A flow's counts, for each kind of arc.
spec data Counts {
  forward: List<Int>,
  backward: List<Int>,
  crossing: List<Int>,
  staying: List<Int>,
  excused: Int,
}

spec fn Counts.routing(self) -> Routing {
  require @forward.size == @backward.size

  Routing {
    through: range_list(0, @forward.size).map(door => @forward[door] - @backward[door]),
    stranded: @staying,
  }
}

spec fn Counts.fit(self, network: Network, people: [Int], lost: Int?) -> Bool {
  @forward.size == @backward.size == network.links.size
    and @crossing.size == @staying.size == network.places.size
    and (every door in 0..network.links.size {
      0 <= @forward[door] <= forward(network, lost, door).capacity
        and 0 <= @backward[door] <= backward(network, lost, door).capacity
    })
    and (every space in 0..network.places.size {
      0 <= @crossing[space] <= crossing(network, space).capacity
        and 0 <= @staying[space] <= staying(people, space).capacity
    })
    and @excused <= may_strand(network, lost)
}

spec fn Counts.send_from(self, network: Network, people: [Int], lost: Int?, node: Int) -> Int {
  require @fit(network, people, lost)

  (doors, spaces) = (range_list(0, network.links.size), range_list(0, network.places.size))
  doors.sum(door => forward(network, lost, door).sends_from(node, @forward[door]))
    + doors.sum(door => backward(network, lost, door).sends_from(node, @backward[door]))
    + spaces.sum(space => crossing(network, space).sends_from(node, @crossing[space]))
    + spaces.sum(space => staying(people, space).sends_from(node, @staying[space]))
    + excusing(network, lost).sends_from(node, @excused)
}

spec fn counts_of(flow: [Int], doors: Int, spaces: Int) -> Counts {
  require doors >= 0 and spaces >= 0 and flow.size == 2 * doors + 2 * spaces + 1

  Counts {
    forward: flow[..doors],
    backward: flow[doors..2 * doors],
    crossing: flow[2 * doors..2 * doors + spaces],
    staying: flow[2 * doors + spaces..2 * doors + 2 * spaces],
    excused: flow[2 * doors + 2 * spaces],
  }
}

proof fn a_flow_is_a_routing(
  network: Network,
  people: [Int],
  lost: Int?,
  arcs: [Arc],
  flow: [Int],
) {
  require is_crowd(network, people) and are_the_arcs(network, people, lost, arcs)
  require flows.is_flow(arcs, waiting_of(people), people.size, flow)

  spec routing = counts_of(flow, network.links.size, people.size).routing()
  claim is_routing(network, people, lost, routing)
  claim routing.stranded.sum() <= may_strand(network, lost)

  counts = counts_of(flow, network.links.size, people.size)
  prove every node in 0..flows.node_count {
    node == people.size
      or counts.send_from(network, people, lost, node) == (people.get(node) else 0)
  } by {
    counts_add_up(network, people, lost, arcs, flow, counts, node)
  }

  prove every space in 0..people.size { is_cleared(network, people, counts.routing(), space) } by {
    a_space_is_cleared(network, people, lost, counts, space)
  }

  the_refuge_has_the_stranded(network, people, lost, counts)
}

proof fn counts_add_up(
  network: Network,
  people: [Int],
  lost: Int?,
  arcs: [Arc],
  flow: [Int],
  counts: Counts,
  node: Int,
) {
  require are_the_arcs(network, people, lost, arcs) and flow.size == arcs.size
  require counts == counts_of(flow, network.links.size, network.places.size)
  require counts.fit(network, people, lost)
  claim sent_from(node, arcs, flow) == counts.send_from(network, people, lost, node)

  prove sent_from(node, arcs, flow)
    == range_list(0, arcs.size).sum(index => sent_at(arcs, flow, index, node))

  sum_by_kinds(
    network.links.size,
    network.places.size,
    index => sent_at(arcs, flow, index, node),
    door => forward(network, lost, door).sends_from(node, counts.forward.get(door) else 0),
    door => backward(network, lost, door).sends_from(node, counts.backward.get(door) else 0),
    space => crossing(network, space).sends_from(node, counts.crossing.get(space) else 0),
    space => staying(people, space).sends_from(node, counts.staying.get(space) else 0),
  )
}

spec fn sent_at(arcs: [Arc], flow: [Int], index: Int, node: Int) -> Int {
  if 0 <= index < arcs.size == flow.size { arcs[index].sends_from(node, flow[index]) } else { 0 }
}

proof fn a_space_is_cleared(
  network: Network,
  people: [Int],
  lost: Int?,
  counts: Counts,
  space: Int,
) {
  require is_crowd(network, people)
    and counts.fit(network, people, lost)
    and 0 <= space < people.size
  require counts.send_from(network, people, lost, space) == people[space]
  require counts.send_from(network, people, lost, threshold(space)) == 0
  claim is_cleared(network, people, counts.routing(), space)

  (doors, spaces) = (range_list(0, network.links.size), range_list(0, people.size))
  (through, door_side) = (counts.routing().through, threshold(space))
  sum_differs_at(
    spaces,
    space,
    other => crossing(network, other).sends_from(space, counts.crossing[other]),
    _ => 0,
  )
  sum_differs_at(
    spaces,
    space,
    other => crossing(network, other).sends_from(door_side, counts.crossing[other]),
    _ => 0,
  )
  sum_differs_at(
    spaces,
    space,
    other => staying(people, other).sends_from(space, counts.staying[other]),
    _ => 0,
  )
  prove spaces.sum(other => staying(people, other).sends_from(door_side, counts.staying[other]))
    == 0
  doors_add_up(network, people, lost, counts, space, doors.size)
}

// What the first `count` doors take out of a space and bring into it.
proof fn doors_add_up(
  network: Network,
  people: [Int],
  lost: Int?,
  counts: Counts,
  space: Int,
  count: Int,
) {
  require counts.fit(network, people, lost) and 0 <= space < network.places.size
  require 0 <= count <= network.links.size

  spec doors = range_list(0, count)
  spec through = counts.routing().through
  spec from_space = doors.sum(
    door => forward(network, lost, door).sends_from(space, counts.forward[door])
  ) + doors.sum(door => backward(network, lost, door).sends_from(space, counts.backward[door]))
  spec from_threshold = doors.sum(
    door => forward(network, lost, door).sends_from(threshold(space), counts.forward[door])
  )
    + doors.sum(
      door => backward(network, lost, door).sends_from(threshold(space), counts.backward[door])
    )
  spec entered = doors.sum(door => brought_into(space, network.links[door], through[door]))
  spec left = doors.sum(door => brought_into(space, network.links[door], -through[door]))
  claim left - entered == from_space + from_threshold
  claim entered <= -from_threshold

  if count > 0 {
    doors_add_up(network, people, lost, counts, space, count - 1)
  }
}

proof fn the_refuge_has_the_stranded(network: Network, people: [Int], lost: Int?, counts: Counts) {
  require counts.fit(network, people, lost) and counts.send_from(network, people, lost, refuge) == 0
  claim counts.staying.sum() == counts.excused

  (doors, spaces) = (range_list(0, network.links.size), range_list(0, network.places.size))
  prove doors.sum(door => forward(network, lost, door).sends_from(refuge, counts.forward[door]))
    == 0
  prove doors.sum(door => backward(network, lost, door).sends_from(refuge, counts.backward[door]))
    == 0
  prove spaces.sum(space => crossing(network, space).sends_from(refuge, counts.crossing[space]))
    == 0
  prove spaces.sum(space => staying(people, space).sends_from(refuge, counts.staying[space]))
    == -counts.staying.sum()
}

// How many people one door brings to a place from the group.
spec fn handed_over(network: Network, through: [Int], group: Group, place: Int, door: Int) -> Int {
  link = network.links.get(door) else return 0
  if safety.leads(link, group, place) {
    brought_into(place, link, through.get(door) else 0)
  } else {
    0
  }
}

spec fn received(network: Network, through: [Int], group: Group, place: Int) -> Int {
  range_list(0, network.links.size).sum(door => handed_over(network, through, group, place, door))
}

// How many more people one door takes out of a place than it brings in, if that's in the group.
spec fn taken_out(network: Network, through: [Int], group: Group, place: Int, door: Int) -> Int {
  link = network.links.get(door) else return 0
  count = through.get(door) else 0
  if has(group, place) {
    brought_into(place, link, -count) - brought_into(place, link, count)
  } else {
    0
  }
}

spec fn emptied(network: Network, through: [Int], group: Group, place: Int) -> Int {
  range_list(0, network.links.size).sum(door => taken_out(network, through, group, place, door))
}

proof fn the_cleared_go_out(
  network: Network,
  people: [Int],
  lost: Int?,
  routing: Routing,
  group: Group,
) {
  require is_routing(network, people, lost, routing) and not has(group, people.size)
  claim inside(group, people) - routing.stranded.sum()
    <= range_list(0, people.size + 1).sum(place => emptied(network, routing.through, group, place))

  prove emptied(network, routing.through, group, people.size) == 0
  prove every space in 0..people.size {
    (if has(group, space) { people[space] } else { 0 }) - routing.stranded[space]
      <= emptied(network, routing.through, group, space)
  } by {
    prove emptied(network, routing.through, group, space)
      == if has(group, space) {
        leaving(network, routing.through, space) - entering(network, routing.through, space)
      } else {
        0
      }
  }
}

proof fn more_go_out_than_come_back(network: Network, through: [Int], group: Group) {
  spec places = range_list(0, network.places.size + 1)
  claim places.sum(place => emptied(network, through, group, place))
    <= places.sum(place => received(network, through, group, place))

  doors = range_list(0, network.links.size)
  prove every door in doors {
    places.sum(place => taken_out(network, through, group, place, door))
      <= places.sum(place => handed_over(network, through, group, place, door))
  } by {
    a_door_hands_over_what_it_takes(network, through, group, door)
  }

  sum_by_rows_or_columns(
    places,
    doors,
    (place, door) => taken_out(network, through, group, place, door),
    place => emptied(network, through, group, place),
    door => places.sum(place => taken_out(network, through, group, place, door)),
  )
  sum_by_rows_or_columns(
    places,
    doors,
    (place, door) => handed_over(network, through, group, place, door),
    place => received(network, through, group, place),
    door => places.sum(place => handed_over(network, through, group, place, door)),
  )
}

proof fn a_door_hands_over_what_it_takes(
  network: Network,
  through: [Int],
  group: Group,
  door: Int,
) {
  require 0 <= door < network.links.size

  spec places = range_list(0, network.places.size + 1)
  claim places.sum(place => taken_out(network, through, group, place, door))
    <= places.sum(place => handed_over(network, through, group, place, door))

  link = network.links[door]
  sum_of_two(
    places.size,
    link.from,
    link.to,
    place => taken_out(network, through, group, place, door),
  )
  sum_of_two(
    places.size,
    link.from,
    link.to,
    place => handed_over(network, through, group, place, door),
  )
}

proof fn sum_of_two(count: Int, one: Int, other: Int, f: fn(Int) -> Int) {
  require 0 <= one < count and 0 <= other < count
  require every index in 0..count { index == one or index == other or f(index) == 0 }
  claim range_list(0, count).sum(f) == f(one) + if one == other { 0 } else { f(other) }

  sum_differs_at(range_list(0, count), one, f, index => if index == other { f(other) } else { 0 })
  sum_differs_at(
    range_list(0, count),
    other,
    index => if index == other { f(other) } else { 0 },
    _ => 0,
  )
}

proof fn a_place_receives_what_passes(
  network: Network,
  people: [Int],
  lost: Int?,
  routing: Routing,
  group: Group,
  place: Int,
) {
  require is_routing(network, people, lost, routing) and 0 <= place <= people.size
  claim received(network, routing.through, group, place)
    <= passing(network, group, place, scenario_for(lost))

  (doors, through) = (range_list(0, network.links.size), routing.through)
  sum_le(
    doors,
    door => handed_over(network, through, group, place, door),
    door => brought_into(place, network.links[door], through[door]),
  )
}
