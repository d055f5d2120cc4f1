part of notices

proof fn ways_out_lead_outside(floor: Floor, code: Code, notice: Notice) {
  spec network = Network.of(floor, code)
  spec room = notice.room

  require 0 <= room < floor.spaces.size and are_the_ways_out(floor, network, room, notice.ways_out)

  claim all_lead_outside(floor, code, notice)

  prove every index, link in network.links {
    if is_way_out_of(network, room, link) {
      leads_outside(floor, code, room, room, floor.doors[index], floor.spaces.size)
    }
  } by {
    a_link_leads_as_its_door_does(floor, code, room, room, index, floor.spaces.size)
  }
}

proof fn a_link_leads_as_its_door_does(
  floor: Floor,
  code: Code,
  room: Int,
  space: Int,
  index: Int,
  more: Int,
) {
  spec network = Network.of(floor, code)

  require 0 <= index < floor.doors.size and 0 <= space < floor.spaces.size
  decreases more

  claim if network.links[index].beyond(space) is some(next)
      and can_avoid(network, room, next, more) {
    leads_outside(floor, code, room, space, floor.doors[index], more)
  }

  fidelity.a_door_is_as_recorded(floor, code, index)
  next = network.links[index].beyond(space) else return
  if more <= 0 or next == floor.spaces.size { return }
  prove every onward, link in network.links {
    if link.beyond(next) is some(after) and can_avoid(network, room, after, more - 1) {
      leads_outside(floor, code, room, next, floor.doors[onward], more - 1)
    }
  } by {
    a_link_leads_as_its_door_does(floor, code, room, next, onward, more - 1)
  }
}
