import ./helpers { limit_of }
import ./samples { Sample }
import ./spots { Spot }

fn village_hall() -> Survey { Survey("Hall", Sample.village_hall.floor(), Code {}) }

// The hall loses its front doors, and is left with 180 and 160. The studios share a corridor of
// 240. The club has one exit.
expect Sample.all.map(sample => limit_of(sample.floor(), Code {})) == [340, 240, 60]

test "removing the door that's being followed moves the interview on" {
  var survey = village_hall()
  survey.follow_door(7)
  survey.answer(:somewhere_new)
  survey.remove_door(7)
  expect survey.question == :finished
}

test "correcting a door's width keeps the question, and saying where it leads answers it" {
  var survey = village_hall()
  survey.look_for_doors(3)
  survey.answer(:another_door)
  survey.answer(:door(900, false))
  survey.answer(:skip)
  survey.correct_door(8, :unexplored, 1000, false)
  expect survey.question == :destination(8)
  survey.correct_door(8, :outside, 1000, false)
  expect survey.question == :more_doors(3)
}

test "an exit that's pointed at a space it may already join counts for nothing until it's asked" {
  var survey = village_hall()
  survey.correct_door(1, :space(0), 1400, false)
  expect survey.question == :seen_before(1, 0)
  expect survey.floor.doors[1] == Door { letter: 1, from: 1, to: :unexplored, width: 1400 }
  survey.answer(:different_door)
  expect survey.floor.doors[1].to == :space(0) and survey.question == :far_spot(1, 1)
  survey.answer(:skip)

  // Once it's known to be a different doorway, measuring it again doesn't raise the question.
  survey.correct_door(1, :space(0), 1300, false)
  expect survey.question == :finished and survey.floor.doors[1].to == :space(0)
}

test "a space can keep its name, but can't take another's" {
  var survey = village_hall()
  survey.correct_space(1, Space { ..survey.floor.spaces[1], length: 6 })
  survey.correct_space(2, Space { ..survey.floor.spaces[2], name: "Foyer" })
  expect survey.floor.spaces[1..3].map(space => space.name) == ["Foyer", "Foyer 2"]
}

test "a survey reads back from JSON in the middle of a question" {
  var survey = village_hall()
  survey.follow_door(2)
  survey.answer(:somewhere_new)
  survey.answer(:use(:storage))
  expect json.try_decode<Survey>(json.encode(survey)) == survey
}

test "one that was saved with one decimal keeps each of its figures, and its question" {
  saved = json.decode<Survey>(
    `{"title":"Hut","code":{"standing_area":0.31,"seated_area":0.32,"tables_area":0.33,`
      + `"classroom_area":0.34,"workplace_area":0.35,"storage_area":0.36,"door_width_each":5.3,`
      + `"corridor_width_each":49.9,"narrowest_door":801,"single_exit_allowance":49,`
      + `"longest_walk":30.5,"longest_dead_end":12.5},"floor":{"spaces":[`
      + `{"name":"Hall","use":"seated","length":200.0,"width":0.5,"may_have_more_doors":true},`
      + `{"name":"Lobby","use":"corridor","length":3.1,"width":1.4,"may_have_more_doors":false}],`
      + `"doors":[{"letter":0,"from":1,"to":"unexplored","width":900,"is_locked":false}]},`
      + `"question":{"seen_before":[0,0]}}`
  )

  expect saved.code == Code {
    standing_area: 0.31,
    seated_area: 0.32,
    tables_area: 0.33,
    classroom_area: 0.34,
    workplace_area: 0.35,
    storage_area: 0.36,
    door_width_each: 5.3,
    corridor_width_each: 49.9,
    narrowest_door: 801,
    single_exit_allowance: 49,
    longest_walk: 30.5,
    longest_dead_end: 12.5,
  }

  expect saved.floor.spaces == [
    Space { name: "Hall", use: :seated, length: 200, width: 0.5, may_have_more_doors: true },
    Space { name: "Lobby", use: :corridor, length: 3.1, width: 1.4 },
  ]
  expect saved.question == :seen_before(0, 0)
}

test "any space and code read back as they were saved" (space: Space, code: Code) {
  var floor = Floor()
  floor.add_space(copy space)
  survey = Survey("Hut", floor, code)
  expect json.try_decode<Survey>(json.encode(survey)) == survey
}

const right_6 = Spot { wall: :right, along: 6 }
const right_5 = Spot { wall: :right, along: 5 }
const left_1 = Spot { wall: :left, along: 1 }

test "a door that's pointed elsewhere forgets its spot in the space that it left" {
  var floor = Sample.village_hall.floor()
  floor.place_door(0, 0, right_6)
  floor.place_door(0, 1, left_1)
  var survey = Survey("Hall", floor, Code {})
  survey.correct_door(0, :space(1), 1000, true)
  expect survey.floor.doors[0].to_spot == left_1
  survey.correct_door(0, each(Beyond.outside, :unexplored, :space(2), :space(3)), 1000, true)
  survey.correct_door(0, :space(1), 1000, true)
  expect survey.floor.doors[0].from_spot == right_6 and survey.floor.doors[0].to_spot is none
}

test "giving the spot that the interview is asking for answers it" {
  var survey = village_hall()
  survey.look_for_doors(0)
  survey.answer(:another_door)
  survey.answer(:door(900, false))
  survey.place_door(8, 0, none)
  survey.place_door(2, 0, right_5)
  expect survey.question == :near_spot(8)
  survey.place_door(8, 0, right_6)
  expect survey.question == :destination(8) and survey.floor.doors[8].from_spot == right_6
}

// One door was found in the hall and left unexplored. The other leads there from the foyer.
test "two sightings keep the spots of both, and the earlier door's where both have one" {
  var floor = Floor()
  for space in Sample.village_hall.floor().spaces[..2] { floor.add_space(copy space) }
  (unexplored, joined) = each((0, 1), (1, 0))
  for index in 0..2 {
    if index == joined {
      floor.add_door(1, :space(0), 900)
    } else {
      floor.add_door(0, :unexplored, 900)
    }
  }

  floor.place_door(unexplored, 0, right_6)
  floor.place_door(joined, 0, right_5)
  floor.place_door(joined, 1, left_1)
  var survey = Survey("Hall", floor, Code {})
  survey.correct_door(unexplored, :space(1), 900, false)
  survey.answer(:same_door(joined))
  expect survey.floor.doors.map(door => (door.spot_in(0), door.spot_in(1)))
    == [(some(if unexplored == 0 { right_6 } else { right_5 }), some(left_1))]
}
