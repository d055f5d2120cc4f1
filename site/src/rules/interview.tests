fn walked(answers: [Answer]) -> (Floor, Question) {
  var floor = Floor(), question = next_question(Floor())
  for given in answers { question = answer(edit floor, question, given) }
  (floor, question)
}

const hall: List<Answer> = [:use(:standing), :size("Hall", 10, 10)]
const new_door: List<Answer> = [:another_door, :door(900, false), :skip]
const into_lobby: List<Answer> = [:somewhere_new, :use(:corridor), :size("Lobby", 5, 2), :skip]

test "it follows a door to the outside, and then comes back for the rest" {
  outward = hall + new_door + into_lobby + new_door + [:leads_to(:outside)]
  (floor, question) = walked(outward)
  expect floor.doors.map(door => (door.from, door.to)) == [(0, :space(1)), (1, :outside)]
  expect question == :more_doors(1)
  expect walked(outward + [:no_more_doors]).1 == :more_doors(0)
  expect walked(outward + [:no_more_doors, :no_more_doors]).1 == :finished
}

test "a doorway that's seen from both sides is recorded once, at its worst" {
  looking_back =
    hall + new_door + into_lobby + [:another_door, :door(850, true), :skip, :leads_to(:space(0))]
  expect walked(looking_back).1 == :seen_before(1, 0)
  expect walked(looking_back + [:same_door(0)]).0.doors
    == [Door { letter: 0, from: 0, to: :space(1), width: 850, is_locked: true }]
  expect walked(looking_back + [:different_door]).0.doors.size == 2
}

test "so is an exit, even if it was locked when it was first seen" {
  again = hall
    + [:another_door, :door(850, true), :skip, :leads_to(:outside)]
    + new_door
    + [:leads_to(:outside)]
  expect walked(again).1 == :exit_seen_before(1) and walked(again).0.doors[1].to == :unexplored
  expect walked(again + [:same_door(0)]).0.doors
    == [Door { letter: 0, from: 0, to: :outside, width: 850, is_locked: true }]
  expect walked(again + [:different_door]).0.doors.map(door => door.to) == [:outside, :outside]
}

test "another space's exit can't be the same doorway" {
  exit = new_door + [:leads_to(:outside)]
  expect walked(hall + exit + new_door + into_lobby + exit).1 == :more_doors(1)
}

test "an unexplored door is explored by reaching its other side" {
  skipped = hall + new_door + [:leads_to(:unexplored)]
  (floor, _) =
    walked(skipped + new_door + into_lobby + new_door + [:leads_to(:space(0)), :same_door(0)])
  expect floor.doors.map(door => (door.name(), door.to)) == [("A", :space(1)), ("B", :space(1))]
}

test "each side of a door is asked for, and a spot beyond its wall isn't taken" {
  (near, far) = (Spot { wall: :right, along: 10 }, Spot { wall: :left, along: 2 })
  entered = hall + [:another_door, :door(900, false), :spot(near)] + into_lobby[..3]
  expect walked(entered).1 == :far_spot(0, 1)
  expect walked(entered + [:spot(near)]) == walked(entered)
  (floor, question) = walked(entered + [:spot(far)])
  expect floor.doors[0].from_spot == near and floor.doors[0].to_spot == far
  expect question == :more_doors(1)

  // A door into a space that's already known leaves the inspector where they were.
  back = entered + [:skip] + new_door + [:leads_to(:space(0)), :different_door]
  expect walked(back).1 == :far_spot(1, 1)
  expect walked(back + [:spot(near)]).0.doors[1].spot_in(0) == near
  expect walked(back + [:spot(near)]).1 == :more_doors(1)
}

test "two spaces never get the same name" {
  (floor, _) = walked(hall + new_door + [:somewhere_new] + hall)
  expect floor.spaces.map(space => space.name) == ["Hall", "Hall 2"]
}

test "an answer that's given twice is recorded once" {
  measured = hall + [:another_door, :door(900, false)]
  expect walked(measured + [:door(900, false)]) == walked(measured)
  expect walked(hall + new_door + [:skip]) == walked(hall + new_door)
}

test "the interview stops adding when the floor is as large as it can be" {
  var answers = copy hall
  for _ in 0..30 {
    answers += new_door + into_lobby + [:leads_to(:outside), :different_door]
  }

  (floor, question) = walked(answers)
  expect (floor.spaces.size, floor.doors.size, question) == (12, 26, :more_doors(11))
}

test "whatever is answered, the next question fits the floor" (answers: List<Answer>) {
  (floor, question) = walked(hall + new_door + into_lobby + new_door + answers)
  expect question.fits(floor)
}
