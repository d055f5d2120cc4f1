// The questions that find each door, and follow it.
import icons
import ../inspection
import ../report/wording
import ../rules/code { DoorWidth }
import ../rules/floor { Beyond, Door, max_doors, max_spaces }
import ../rules/interview
import ./measurements { DoorFields }
import ./parts { BackButton, Choice, Prompt, reply }
import ./placing { Draft, SpotFields }
import ./space_questions { icon_for }

fn within(space: Int) -> Text { "In {inspection.floor.spaces[space].name}" }

pub view MoreDoorsQuestion(space: Int) {
  live known = inspection.floor.doors.filter(door => door.touches(space))
  live can_add = inspection.floor.can_add_door()

  <Prompt place={within(space)}>
    if @known.is_empty() { "Is there a door here?" } else { "Is there another door here?" }
  </Prompt>
  if not @known.is_empty() {
    <ul class="known-doors" aria-label="Doors already recorded">
      for door in @known key door.letter {
        <li><b>{door.name()}</b>" {door.width} mm, {as_seen_from(space, door)}"</li>
      }
    </ul>
  }
  <div class="choices">
    <Choice
      label="Yes, measure it"
      hint={if @can_add { "" } else { "A floor can have {max_doors} doors at most" }}
      icon={icons.door_open}
      disabled={not @can_add}
      on.click={reply(:another_door)}
    />
    <Choice label="No more doors here" icon={icons.check} on.click={reply(:no_more_doors)}/>
  </div>
}

fn as_seen_from(space: Int, door: Door) -> Text {
  if door.to == :unexplored { return "unexplored" }
  other = wording.destination(door.far_side(space), inspection.floor)
  if door.is_locked { "to {other}, locked" } else { "to {other}" }
}

pub view WidthQuestion(space: Int) {
  var width: DoorWidth? = none
  var is_locked = false

  <Prompt place={within(space)}>"How wide is the door?"</Prompt>
  <form on.submit={reply(:door(@width else return, @is_locked))}>
    <DoorFields width={edit @width} is_locked={edit @is_locked}/>
    <footer><BackButton/><button class="primary">"Next"</button></footer>
  </form>
}

pub view SpotQuestion() {
  var draft = Draft.of(none)

  (index, space) = inspection.current.question.placing(inspection.floor) else return
  door = inspection.floor.doors[index]

  <Prompt place={within(space)}>"Where is door {door.name()} on the plan?"</Prompt>
  <form on.submit={reply(:spot(@draft.spot_in(inspection.floor.spaces[space]) else return))}>
    <SpotFields door={door} index={space} draft={edit @draft}/>
    <footer>
      <button type="button" on.click={reply(:skip)}>"Skip"</button>
      <button class="primary" disabled={@draft.wall is none}>"Next"</button>
    </footer>
  </form>
}

pub view DestinationQuestion(index: Int) {
  live can_add = inspection.floor.can_add_space()

  door = inspection.floor.doors.get(index) else return

  <Prompt place={within(door.from)}>"Where does door {door.name()} lead?"</Prompt>
  <div class="choices">
    <Choice
      label="Outside"
      hint="To the open air, and safety"
      icon={icons.trees}
      on.click={reply(:leads_to(:outside))}
    />
    <Choice
      label="Somewhere new"
      hint={
        if @can_add {
          "Walk through, and describe it"
        } else {
          "A floor can have {max_spaces} spaces at most"
        }
      }
      icon={icons.door_open}
      disabled={not @can_add}
      on.click={reply(:somewhere_new)}
    />
    for other, space in inspection.floor.spaces key other {
      if other == door.from { continue }
      <Choice
        label="Into {space.name}"
        icon={icon_for(space.use)}
        on.click={reply(:leads_to(:space(other)))}
      />
    }
    <Choice
      label="I can't tell yet"
      hint="It counts for nothing until it's followed"
      icon={icons.circle_question_mark}
      on.click={reply(:leads_to(:unexplored))}
    />
  </div>
}

pub view SeenBeforeQuestion(index: Int, to: Beyond) {
  door = inspection.floor.doors.get(index) else return

  <Prompt place={within(door.from)}>
    "Is door {door.name()} one that you've already recorded?"
  </Prompt>
  <p class="muted">"One doorway counts once, whichever side you see it from."</p>
  <div class="choices">
    for twin in interview.possible_twins(inspection.floor, index, to) {
      other = inspection.floor.doors[twin]
      <Choice
        label="Yes, it's door {other.name()}"
        hint="{other.width} mm, {wording.route(other, inspection.floor)}"
        icon={icons.arrow_left_right}
        on.click={reply(:same_door(twin))}
      />
    }
    <Choice
      label="No, it's a different doorway"
      icon={icons.door_open}
      on.click={reply(:different_door)}
    />
  </div>
  <BackButton/>
}
