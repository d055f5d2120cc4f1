// One inspection: all that's saved, and all that Undo takes back.
import json { Json }
import ./advice { Change }
import ./code { Code, DoorWidth }
import ./floor { Beyond, Door, Floor, Space, doubles_no_doorway }
import ./interview { Answer, Question, next_question }
import ./spots { Spot }

pub type Survey {
  pub title: Text,
  pub code: Code,
  pub readonly floor: Floor,
  pub readonly question: Question,
}
  // However the floor is corrected, the interview never asks about a door or a space that has gone.
  claim @question.fits(@floor)
  // One doorway recorded twice would pass for two routes, so no correction can make a second door
  // between two places. Only an answer or a new exit can, and those two methods say when.
  claim every method except [answer, carry_out] { doubles_no_doorway(old @floor, @floor) }

pub Survey is Json { is_saved = true }

pub fn Survey.new(title: Str, take floor: Floor, code: Code) -> Survey {
  Survey { title, code, question: next_question(floor), floor }
}

pub fn Survey.answer(edit self, given: Answer) {
  claim doubles_no_doorway(old @floor, @floor) or interview.settles_a_twin(old @question, given)

  next = interview.answer(edit @floor, @question, given)
  @question = fitting(next, @floor)
}

pub fn Survey.follow_door(edit self, door: Int) { @question = fitting(:destination(door), @floor) }

pub fn Survey.look_for_doors(edit self, space: Int) {
  @floor.set_space(space, Space { ..@floor.spaces[space], may_have_more_doors: true })
  @question = fitting(:more_doors(space), @floor)
}

pub fn Survey.correct_space(edit self, index: Int, space: Space) {
  @floor.set_space(index, Space { ..space, name: @floor.unused_name(space.name, ignoring: index) })
  @question = fitting(@question, @floor)
}

// A door that may be one that's already recorded is left unexplored, until the interview has asked.
// Otherwise, saying where it leads also answers the interview, if it was asking just that.
pub fn Survey.correct_door(edit self, index: Int, to: Beyond, width: DoorWidth, is_locked: Bool) {
  spec was = old @floor.doors.get(index)
  claim @floor.doors[index].from_spot == was?.from_spot
  claim @floor.doors[index].to_spot == if was?.to == to { was?.to_spot } else { none }

  door = Door { ..@floor.doors[index].leading(to), width, is_locked }
  is_redirected = to != @floor.doors[index].to
  if is_redirected and interview.question_before_joining(@floor, index, to) is some(question) {
    @floor.set_door(index, door.leading(:unexplored))
    @question = fitting(question, @floor)
    return
  }

  @floor.set_door(index, door)
  is_answered = is_redirected and @question.door() == index
  @question = if is_answered { next_question(@floor) } else { fitting(@question, @floor) }
}

// Giving a spot also answers the interview, if it was asking for just that one.
pub fn Survey.place_door(edit self, index: Int, space: Int, spot: Spot?) {
  @floor.place_door(index, space, spot)
  if spot is not none and @question.placing(@floor) == (index, space) { @answer(:skip) }
}

// A removal renumbers what's left, so a question that's half answered is dropped.
pub fn Survey.remove_space(edit self, index: Int) {
  @floor.remove_space(index)
  @question = next_question(@floor)
}

pub fn Survey.remove_door(edit self, index: Int) {
  @floor.remove_door(index)
  @question = next_question(@floor)
}

pub fn Survey.carry_out(edit self, change: Change) {
  claim change.turns(old @floor, @floor) and @code == old @code
  claim doubles_no_doorway(old @floor, @floor) or change is :add_exit(_, _, _)

  @floor = change.made_to(copy @floor)
  @question = fitting(@question, @floor)
}

fn fitting(question: Question, floor: Floor) -> Question {
  claim result.fits(floor)

  if question.fits(floor) { question } else { next_question(floor) }
}
