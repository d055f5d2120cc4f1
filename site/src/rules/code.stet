// The sample fire code. Its figures are made up for teaching, and the inspector can edit them all.
import json { Json }

pub const widest_door = 6000

pub type Tenths = Decimal(1)
pub type Hundredths = Decimal(2)

// Square meters for each person.
pub type Density = Hundredths where 0.2 <= it <= 100

// Millimeters of width for each person.
pub type WidthEach = Hundredths where 1 <= it <= 50
pub type DoorWidth = Int where 300 <= it <= widest_door
pub type Distance = Tenths where 1 <= it <= 500
pub type Allowance = Int where 0 <= it <= 1000

pub table Use | label: Str       | examples: Str {
  standing    | "Standing crowd" | "Dances, gigs, bars"
  seated      | "Rows of chairs" | "Talks, plays, worship"
  tables      | "Tables"         | "Meals, meetings"
  classroom   | "Classroom"      | "Lessons, playgroups"
  workplace   | "Workplace"      | "Offices, kitchens"
  storage     | "Storage"        | "Stores, plant rooms"
  corridor    | "Corridor"       | "Passages, lobbies"
}

pub data Code {
  standing_area: Density = 0.5,
  seated_area: Density = 0.75,
  tables_area: Density = 1.5,
  classroom_area: Density = 2,
  workplace_area: Density = 6,
  storage_area: Density = 30,
  door_width_each: WidthEach = 5,
  corridor_width_each: WidthEach = 5,
  narrowest_door: DoorWidth = 750,
  // Up to this many people may depend on a single doorway.
  single_exit_allowance: Allowance = 60,
  longest_walk: Distance = 45,
  // The longest walk to the outside, or to a place that has two independent routes.
  longest_dead_end: Distance = 18,
}

pub Code is Json {
  version = 2

  fn upgrade(take old: CodeV1) -> Code {
    Code {
      standing_area: old.standing_area,
      seated_area: old.seated_area,
      tables_area: old.tables_area,
      classroom_area: old.classroom_area,
      workplace_area: old.workplace_area,
      storage_area: old.storage_area,
      door_width_each: in_hundredths(old.door_width_each),
      corridor_width_each: in_hundredths(old.corridor_width_each),
      narrowest_door: old.narrowest_door,
      single_exit_allowance: old.single_exit_allowance,
      longest_walk: old.longest_walk,
      longest_dead_end: old.longest_dead_end,
    }
  }
}

// A code as it was saved when its widths had one decimal.
data CodeV1 {
  standing_area: Density = 0.5,
  seated_area: Density = 0.75,
  tables_area: Density = 1.5,
  classroom_area: Density = 2,
  workplace_area: Density = 6,
  storage_area: Density = 30,
  door_width_each: WidthEachV1 = 5,
  corridor_width_each: WidthEachV1 = 5,
  narrowest_door: DoorWidth = 750,
  single_exit_allowance: Allowance = 60,
  longest_walk: Distance = 45,
  longest_dead_end: Distance = 18,
}

pub CodeV1 is Json

type WidthEachV1 = Tenths where 1 <= it <= 50

pub fn in_hundredths(figure: Tenths) -> Hundredths { Hundredths.units(figure.units * 10) }

// A corridor has none, since people only pass through it.
pub fn Code.area_each(self, use: Use) -> Density? {
  match use {
    :standing => @standing_area
    :seated => @seated_area
    :tables => @tables_area
    :classroom => @classroom_area
    :workplace => @workplace_area
    :storage => @storage_area
    :corridor => none
  }
}

pub fn Code.set_area_each(edit self, use: Use, area: Density) {
  claim every other: Use {
    if other == use and use != :corridor {
      @area_each(other) == area
    } else {
      @area_each(other) == old @area_each(other)
    }
  }

  match use {
    :standing => @standing_area = area
    :seated => @seated_area = area
    :tables => @tables_area = area
    :classroom => @classroom_area = area
    :workplace => @workplace_area = area
    :storage => @storage_area = area
    :corridor => {}
  }
}
