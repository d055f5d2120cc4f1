// Shows the interview's question, or what's left to do when it has none.
import icons { Icon }
import ../inspection
import ../starting_over
import ./door_questions {
  DestinationQuestion, MoreDoorsQuestion, SeenBeforeQuestion, SpotQuestion, WidthQuestion,
}
import ./parts { Choice, Prompt }
import ./space_questions { SizeQuestion, UseQuestion }

pub view WalkThrough() {
  <div class="question" key={inspection.current.question}>
    match inspection.current.question {
      :use(via) => <UseQuestion via={via}/>
      :size(via, use) => <SizeQuestion via={via} use={use}/>
      :more_doors(space) => <MoreDoorsQuestion space={space}/>
      :door_width(space) => <WidthQuestion space={space}/>
      :near_spot(_) | :far_spot(_, _) => <SpotQuestion/>
      :destination(door) => <DestinationQuestion index={door}/>
      :seen_before(door, space) => <SeenBeforeQuestion index={door} to={:space(space)}/>
      :exit_seen_before(door) => <SeenBeforeQuestion index={door} to={:outside}/>
      :finished => if inspection.is_sample { <Welcome/> } else { <Finished/> }
    }
  </div>
}

view Welcome() {
  <Prompt place="This floor is an example">"How many people can your hall hold?"</Prompt>
  <ol class="how">
    <li><b>"Stand in the main room,"</b>" and give its size and its use."</li>
    <li><b>"Follow each door"</b>" until you're outside. The map grows as you go."</li>
    <li>
      <b>"Read the limit."</b>
      " It's tested against door widths, walking distances and the loss of each exit."
    </li>
  </ol>
  <button class="primary start" on.click={starting_over.with_new_floor()}>
    "Start a walk-through"<Icon name={icons.arrow_right}/>
  </button>
  <UnexploredDoors/>
  <p class="muted">
    "Or try this one: lose a door under the map, or pick any room or door on it to change it."
  </p>
}

view Finished() {
  live floor = inspection.floor
  live unexplored = @floor.doors.count(door => door.to == :unexplored)

  <Prompt place="{@floor.spaces.size.with_noun("space")}, {@floor.doors.size.with_noun("door")}">
    if @unexplored == 0 {
      "The walk-through is done"
    } else {
      "Done, but for {@unexplored.with_noun("unexplored door")}"
    }
  </Prompt>
  <UnexploredDoors/>
  <label>
    "Name of this floor"
    <input maxlength="60" value={inspection.current.title} on.change={rename(value)}/>
  </label>
  <p class="muted">
    "To correct something, to place a door or to add one that you missed, pick a room or a door on the map."
  </p>
  <button on.click={starting_over.with_new_floor()}>"Start another walk-through"</button>
}

fn rename(title: Str) {
  if not title.is_blank() { inspection.change(survey => survey.title = title.trim()) }
}

view UnexploredDoors() {
  for index, door in inspection.floor.doors key door.letter {
    if door.to != :unexplored { continue }
    <Choice
      label="Follow door {door.name()}"
      hint="In {inspection.floor.spaces[door.from].name}. So far it counts for nothing."
      icon={icons.circle_question_mark}
      on.click={follow(index)}
    />
  }
}

fn follow(door: Int) {
  inspection.change(survey => survey.follow_door(door))
  Window.focus("question")
}
