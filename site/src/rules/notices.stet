// What's posted at each room's door: how many it may hold, and its ways out.
import ./close_doors
import ./findings { Findings }
import ./floor { Door, Floor }
import ./network { Network }

// A room that may hold nobody lists no doors.
pub data Notice { room: Int, allowed: Int, ways_out: List<Door> }

// `findings` are those of this floor.
pub fn of_floor(floor: Floor, findings: Findings) -> List<Notice> {
  require findings.allowed.size == findings.network.places.size
  require findings.network.links.size == floor.doors.size

  var notices = List<Notice>()
  for room, allowed in findings.allowed {
    // A corridor has room for nobody.
    if findings.network.places[room].load == 0 { continue }
    ways_out: List<Door> = if allowed == 0 { [] } else { doors_out(floor, findings.network, room) }
    notices.push(Notice { room, allowed, ways_out })
  }

  notices
}

// A new door may take the letter of one that was removed, so the floor's own order won't do.
fn doors_out(floor: Floor, network: Network, room: Int) -> List<Door> {
  is_clear = close_doors.places_with_a_way_round(network, room)
  var doors = List<Door>()
  for index, link in network.links {
    if link.beyond(room) is some(next) and is_clear[next] { doors.push(floor.doors[index]) }
  }

  doors.sorted_by(door => door.letter)
}
