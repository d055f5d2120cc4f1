// Gale's theorem: people can all be sent along one-way arcs to a goal, if every set of nodes that
// leaves out the goal has enough capacity out of it for those who start there. None of this runs.
//
// The proof moves one person along one arc at a time, and shows that there's always a move which
// leaves every set with enough capacity.

pub const node_count = 32

// A set of nodes, with a bit for each.
pub type Nodes = u32

pub spec fn is_in(set: Nodes, node: Int) -> Bool {
  0 <= node < node_count and (set >> node) & 1 == 1
}

pub spec data Arc { from: Int, to: Int, capacity: Int }

// Throughout, `waiting` says how many people are at each node.
pub spec fn is_problem(arcs: [Arc], waiting: [Int]) -> Bool {
  waiting.size == node_count and (every count in waiting { count >= 0 }) and every arc in arcs {
    0 <= arc.from < node_count and 0 <= arc.to < node_count and arc.capacity >= 0
  }
}

pub spec fn waiting_in(set: Nodes, waiting: [Int]) -> Int {
  range_list(0, waiting.size).sum(node => if is_in(set, node) { waiting[node] } else { 0 })
}

pub spec fn Arc.capacity_out_of(self, set: Nodes) -> Int {
  if is_in(set, @from) and not is_in(set, @to) { @capacity } else { 0 }
}

pub spec fn capacity_out(set: Nodes, arcs: [Arc]) -> Int {
  arcs.sum(arc => arc.capacity_out_of(set))
}

pub spec fn has_enough(arcs: [Arc], waiting: [Int], goal: Int) -> Bool {
  every set: Nodes {
    if not is_in(set, goal) { waiting_in(set, waiting) <= capacity_out(set, arcs) }
  }
}

// How many more people leave a node than reach it, when `count` take this arc.
pub spec fn Arc.sends_from(self, node: Int, count: Int) -> Int {
  (if @from == node { count } else { 0 }) - if @to == node { count } else { 0 }
}

// Throughout, `flow` says how many take each arc.
pub spec fn sent_from(node: Int, arcs: [Arc], flow: [Int]) -> Int {
  require flow.size == arcs.size

  range_list(0, arcs.size).sum(index => arcs[index].sends_from(node, flow[index]))
}

// No arc is over its capacity, and nobody is left anywhere but at the goal.
pub spec fn is_flow(arcs: [Arc], waiting: [Int], goal: Int, flow: [Int]) -> Bool {
  flow.size == arcs.size
    and (every index in 0..arcs.size { 0 <= flow[index] <= arcs[index].capacity })
    and every node in 0..waiting.size {
      node == goal or sent_from(node, arcs, flow) == waiting[node]
    }
}

pub proof fn everyone_reaches_the_goal(arcs: [Arc], waiting: [Int], goal: Int) {
  require is_problem(arcs, waiting) and has_enough(arcs, waiting, goal)
  decreases arcs.sum(arc => arc.capacity)
  claim is_flow(arcs, waiting, goal, flow_for(arcs, waiting, goal))

  index = next_move(arcs, waiting, goal) else {
    prove every node in 0..node_count { node == goal or waiting[node] == 0 } by {
      if node != goal and waiting[node] > 0 { someone_can_move(arcs, waiting, goal, node) }
    }

    return
  }

  (used, moved) = (after_use(arcs, index), after_move(waiting, arcs[index]))
  a_move_leaves_enough(arcs, waiting, goal, index)
  everyone_reaches_the_goal(used, moved, goal)
  a_move_adds_to_the_flow(arcs, waiting, goal, index, flow_for(used, moved, goal))
}

pub spec fn flow_for(arcs: [Arc], waiting: [Int], goal: Int) -> [Int] {
  require is_problem(arcs, waiting)
  decreases arcs.sum(arc => arc.capacity)
  claim result.size == arcs.size

  index = next_move(arcs, waiting, goal) else return arcs.map(_ => 0)
  rest = flow_for(after_use(arcs, index), after_move(waiting, arcs[index]), goal)
  rest.with_item_at(index, rest[index] + 1)
}

spec fn next_move(arcs: [Arc], waiting: [Int], goal: Int) -> Int? {
  require is_problem(arcs, waiting)

  arcs.find_where(arc => is_move(arcs, waiting, goal, arc))
}

spec fn is_move(arcs: [Arc], waiting: [Int], goal: Int, arc: Arc) -> Bool {
  arc.capacity > 0
    and 0 <= arc.from < waiting.size
    and waiting[arc.from] > 0
    and arc.from != goal
    and not enters_a_full_set(arcs, waiting, goal, arc)
}

// A full set has just enough capacity out of it, so nobody more may be moved into it.
spec fn is_full(arcs: [Arc], waiting: [Int], goal: Int, set: Nodes) -> Bool {
  not is_in(set, goal) and waiting_in(set, waiting) == capacity_out(set, arcs)
}

spec fn enters_a_full_set(arcs: [Arc], waiting: [Int], goal: Int, arc: Arc) -> Bool {
  any set: Nodes {
    is_full(arcs, waiting, goal, set) and not is_in(set, arc.from) and is_in(set, arc.to)
  }
}

spec fn after_use(arcs: [Arc], index: Int) -> [Arc] {
  require 0 <= index < arcs.size

  arcs.with_item_at(index, Arc { ..arcs[index], capacity: arcs[index].capacity - 1 })
}

spec fn after_move(waiting: [Int], arc: Arc) -> [Int] {
  range_list(0, waiting.size).map(node => waiting[node] - arc.sends_from(node, 1))
}

proof fn a_move_leaves_enough(arcs: [Arc], waiting: [Int], goal: Int, index: Int) {
  require is_problem(arcs, waiting) and has_enough(arcs, waiting, goal)
  require 0 <= index < arcs.size and is_move(arcs, waiting, goal, arcs[index])
  claim has_enough(after_use(arcs, index), after_move(waiting, arcs[index]), goal)

  (arc, used) = (arcs[index], after_use(arcs, index))
  prove every set: Nodes {
    if not is_in(set, goal) {
      waiting_in(set, after_move(waiting, arc)) <= capacity_out(set, used)
    }
  } by {
    one_is_moved(waiting, arc, set)
  }
}

proof fn one_is_moved(waiting: [Int], arc: Arc, set: Nodes) {
  require 0 <= arc.from < waiting.size and 0 <= arc.to < waiting.size
  claim waiting_in(set, after_move(waiting, arc))
    == waiting_in(set, waiting)
      - (if is_in(set, arc.from) { 1 } else { 0 })
      + if is_in(set, arc.to) { 1 } else { 0 }

  left = waiting.with_item_at(arc.from, waiting[arc.from] - 1)
  one_node_changes(waiting, left, arc.from, set)
  one_node_changes(left, after_move(waiting, arc), arc.to, set)
}

proof fn one_node_changes(before: [Int], after: [Int], changed: Int, set: Nodes) {
  require 0 <= changed < before.size == after.size
  require every node in 0..before.size { node == changed or before[node] == after[node] }
  claim waiting_in(set, after)
    == waiting_in(set, before)
      + if is_in(set, changed) { after[changed] - before[changed] } else { 0 }

  sum_differs_at(
    range_list(0, before.size),
    changed,
    node => if is_in(set, node) { before[node] } else { 0 },
    node => if is_in(set, node) { after[node] } else { 0 },
  )
}

proof fn a_move_adds_to_the_flow(arcs: [Arc], waiting: [Int], goal: Int, index: Int, rest: [Int]) {
  require 0 <= index < arcs.size
  require is_flow(after_use(arcs, index), after_move(waiting, arcs[index]), goal, rest)
  claim is_flow(arcs, waiting, goal, rest.with_item_at(index, rest[index] + 1))

  (used, flow) = (after_use(arcs, index), rest.with_item_at(index, rest[index] + 1))
  prove every node in 0..waiting.size {
    sent_from(node, arcs, flow) == sent_from(node, used, rest) + arcs[index].sends_from(node, 1)
  } by {
    sum_differs_at(
      range_list(0, arcs.size),
      index,
      other => arcs[other].sends_from(node, flow[other]),
      other => used[other].sends_from(node, rest[other]),
    )
  }
}

// If every arc from a node entered a full set, those sets would make one full set between them.
// Adding the node to that would add people, and no capacity.
proof fn someone_can_move(arcs: [Arc], waiting: [Int], goal: Int, node: Int) {
  require is_problem(arcs, waiting) and has_enough(arcs, waiting, goal)
  require 0 <= node < node_count and node != goal and waiting[node] > 0
  claim next_move(arcs, waiting, goal) is not none

  if next_move(arcs, waiting, goal) is not none { return }
  full_sets_surround(arcs, waiting, goal, node, arcs.size)
  prove every set: Nodes {
    if surrounds(arcs, node, arcs.size, set) { not is_full(arcs, waiting, goal, set) }
  } by {
    alone = Nodes(1) << node
    prove every other in 0..node_count { is_in(alone, other) == (other == node) }
    sets_add_up(arcs, waiting, set, alone)
    sum_le(arcs, arc => arc.capacity_out_of(set | alone), arc => arc.capacity_out_of(set))
    sum_differs_at(
      range_list(0, node_count),
      node,
      other => if is_in(set | alone, other) { waiting[other] } else { 0 },
      other => if is_in(set, other) { waiting[other] } else { 0 },
    )
  }
}

// The set leaves out the node, and has wherever the first `count` arcs could take someone from it.
spec fn surrounds(arcs: [Arc], node: Int, count: Int, set: Nodes) -> Bool {
  require count <= arcs.size

  not is_in(set, node) and every index in 0..count {
    if arcs[index].from == node and arcs[index].capacity > 0 { is_in(set, arcs[index].to) }
  }
}

spec fn is_surrounded(arcs: [Arc], waiting: [Int], goal: Int, node: Int, count: Int) -> Bool {
  require count <= arcs.size

  any set: Nodes {
    is_full(arcs, waiting, goal, set) and surrounds(arcs, node, count, set)
  }
}

proof fn full_sets_surround(arcs: [Arc], waiting: [Int], goal: Int, node: Int, count: Int) {
  require is_problem(arcs, waiting) and has_enough(arcs, waiting, goal) and 0 <= count <= arcs.size
  require every arc in arcs {
    if arc.from == node and arc.capacity > 0 { enters_a_full_set(arcs, waiting, goal, arc) }
  }

  claim is_surrounded(arcs, waiting, goal, node, count)

  if count == 0 { return }

  full_sets_surround(arcs, waiting, goal, node, count - 1)
  arc = arcs[count - 1]
  if arc.from != node or arc.capacity == 0 { return }
  prove every earlier: Nodes {
    if is_full(arcs, waiting, goal, earlier) and surrounds(arcs, node, count - 1, earlier) {
      is_surrounded(arcs, waiting, goal, node, count)
    }
  } by {
    prove every entered: Nodes {
      if is_full(arcs, waiting, goal, entered)
          and not is_in(entered, node)
          and is_in(entered, arc.to) {
        is_surrounded(arcs, waiting, goal, node, count)
      }
    } by {
      sets_add_up(arcs, waiting, earlier, entered)

      // Their intersection can't be overfull, so their union has nothing to spare.
      prove is_full(arcs, waiting, goal, earlier | entered)
    }
  }
}

// The union and the intersection of two sets have all of their people, and no more capacity.
proof fn sets_add_up(arcs: [Arc], waiting: [Int], one: Nodes, other: Nodes) {
  require is_problem(arcs, waiting)
  claim every node: Int {
    is_in(one | other, node) == (is_in(one, node) or is_in(other, node))
      and is_in(one & other, node) == (is_in(one, node) and is_in(other, node))
  }

  claim waiting_in(one | other, waiting) + waiting_in(one & other, waiting)
    == waiting_in(one, waiting) + waiting_in(other, waiting)
  claim capacity_out(one | other, arcs) + capacity_out(one & other, arcs)
    <= capacity_out(one, arcs) + capacity_out(other, arcs)
}
