// The rows of the report's two tables.
import fields
import ../rules/bottlenecks { Bottleneck }
import ../rules/code { Code, Tenths }
import ../rules/evacuation { Evacuation }
import ../rules/findings { Findings }
import ../rules/floor { Floor }
import ./wording

pub data RoomRow {
  index: Int,
  name: Text,
  description: Text,
  routes: Int,
  walk: Tenths?,
  load: Int,
  allowed: Int,
  limited_by: Text,
  // It's left out for the worst bottleneck, which the verdict has already explained.
  explanation: Text?,
}

pub RoomRow is fields.Fields

// The last two are how many are left behind if the door is lost, and are none if it's unusable.
pub data DoorRow {
  index: Int,
  name: Text,
  route: Text,
  width: Int,
  capacity: Int,
  obstacle: Text?,
  left_at_limit: Int?,
  left_when_full: Int?,
}

pub DoorRow is fields.Fields

pub fn rooms(floor: Floor, code: Code, findings: Findings) -> List<RoomRow> {
  var rows = List<RoomRow>()
  for index, space in floor.spaces {
    if space.use == :corridor { continue }
    bottleneck: read Bottleneck? = findings.bottlenecks.first_where(found => found.rooms.has(index))
    rows.push(RoomRow {
      index,
      name: space.name,
      description: "{space.use.label}, {wording.sides(space)}",
      routes: findings.routes[index].count,
      walk: findings.routes[index].walk.map(decimeters => Tenths.units(decimeters)),
      load: findings.network.places[index].load,
      allowed: findings.allowed[index],
      limited_by: bottleneck.map(found => wording.headline(found, floor)) else "Its floor area",
      explanation: match bottleneck {
        some(found) if found != findings.bottlenecks[0] =>
          wording.explanation(found, floor, code, findings)
        else => none
      },
    })
  }

  rows
}

pub fn doors(floor: Floor, code: Code, findings: Findings) -> List<DoorRow> {
  List.filled_by(floor.doors.size, index => {
    door = floor.doors[index]
    is_usable = door.is_usable(code)
    DoorRow {
      index,
      name: door.name(),
      route: wording.route(door, floor),
      width: door.width,
      capacity: findings.network.links[index].capacity,
      obstacle: door.obstacle(code)?.label,
      left_at_limit: if is_usable { left_behind(findings, findings.allowed, index) } else { none },
      left_when_full: if is_usable {
        left_behind(findings, findings.full_house(), index)
      } else {
        none
      },
    }
  })
}

fn left_behind(findings: Findings, crowd: [Int], lost: Int) -> Int {
  Evacuation.of(findings.network, crowd, lost).stranded.sum()
}
