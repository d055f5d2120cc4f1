// The fire drill that the map shows: which crowd is in, and which door is lost.
import ../inspection
import ../rules/evacuation { Evacuation }
import ../rules/floor { Letter }

const time_for_each_door = 2500ms

pub var is_full_house = false

// It's kept by its letter, which still means the same door after another is removed.
var lost_letter: Letter? = none

// The doors that people could use, which are the ones worth losing.
pub live usable_doors = List
  .filled_by(inspection.shown_floor.doors.size, door => door)
  .filter(door => inspection.shown_floor.doors[door].is_usable(inspection.code))

pub live lost =
  @usable_doors.first_where(door => @lost_letter == inspection.shown_floor.doors[door].letter)

pub live crowd = if @is_full_house {
  inspection.findings.full_house()
} else {
  copy inspection.findings.allowed
}

pub live outcome = Evacuation.of(inspection.findings.network, @crowd, @lost)

// A new door mustn't turn out to be lost just because it has the letter of one that was.
task follow_the_doors {
  restart on @usable_doors

  if lose_each_in_turn.running or @lost is none { lose(none) }
}

pub fn set_full_house(is_full: Bool) { @is_full_house = is_full }

pub fn lose(door: Int?) {
  lose_each_in_turn.stop()
  @lost_letter = door.map(index => inspection.shown_floor.doors[index].letter)
}

pub action lose_each_in_turn() {
  restart if running

  for letter in @usable_doors.map(door => inspection.shown_floor.doors[door].letter) {
    @lost_letter = letter
    await sleep(time_for_each_door)
  }

  @lost_letter = none
}
