// Dialogs that correct a space or a door after it has been recorded.
import widgets/dialog
import widgets/toasts
import ../inspection
import ../report/wording
import ../rules/code { DoorWidth, Use }
import ../rules/floor { Beyond, Door, Floor, Side, Space }
import ../rules/interview
import ./measurements { DoorFields, SizeFields }
import ./placing { Draft, SpotFields }

pub type Subject = space(Int) | door(Int)

// The floor is kept too, since the subject's number may mean something else on any other.
var opened: (Subject, Floor)? = none

// A dialog is of the floor as it was found, so that saving it can't record a change that was tried.
pub fn open(subject: Subject) {
  if subject is :door(index) and index >= inspection.floor.doors.size {
    toasts.show("That exit is only being tried. It can be corrected once it's been done.")
    return
  }

  @opened = (subject, copy inspection.floor)
}

fn close() { @opened = none }

// Another tab can change the floor while a dialog is open.
task close_when_stale {
  restart on inspection.floor

  if @opened is some((_, floor)) and floor != inspection.floor { close() }
}

pub view Corrections() {
  if @opened is some((subject, floor)) {
    match subject {
      :space(index) => <SpaceDialog index={index} space={floor.spaces[index]}/>
      :door(index) => <DoorDialog index={index} door={floor.doors[index]} spaces={floor.spaces}/>
    }
  }
}

view SpaceDialog(index: Int, space: Space) {
  var name = copy space.name
  var use = space.use
  var length: Side? = space.length
  var width: Side? = space.width

  fn save() {
    corrected = Space {
      ..space,
      name: if @name.is_blank() { copy space.name } else { @name.trim() },
      use: @use,
      length: @length else return,
      width: @width else return,
    }

    displaced = inspection.floor.doors.filter(door => door.would_lose_its_spot(index, corrected))
    inspection.change(survey => survey.correct_space(index, corrected))
    close()
    if not displaced.is_empty() {
      toasts.show(
        wording.lost_spots(displaced, inspection.floor.spaces[index]),
        kind: :warning,
        duration: 15s,
      )
    }
  }

  fn remove() {
    inspection.change(survey => survey.remove_space(index))
    close()
  }

  fn save_and_add_door() {
    save()
    inspection.change(survey => survey.look_for_doors(index))
    Window.focus("question")
  }

  <dialog.Dialog aria-label={space.name} on.close={close()}>
    <form on.submit={save()}>
      <h2>{space.name}</h2>
      <label>"Name" <input maxlength="40" value={edit @name}/></label>
      <label>
        "Use"
        <select value={edit @use}>
          for choice in Use.all { <option value={choice.name}>{choice.label}</option> }
        </select>
      </label>
      <SizeFields use={@use} length={edit @length} width={edit @width}/>
      <button
        type="button"
        disabled={@length is none or @width is none}
        on.click={save_and_add_door()}
      >
        "Save, and add a door here"
      </button>
      <Buttons on.remove={remove()}/>
    </form>
  </dialog.Dialog>
}

view DoorDialog(index: Int, door: Door, spaces: List<Space>) {
  var width: DoorWidth? = door.width
  var is_locked = door.is_locked
  live places = destinations(door, spaces)
  var chosen: Int = destinations(door, spaces).find_where(((to, _)) => to == door.to)
    else panic("it leads somewhere")
  live to = @places[@chosen].0
  live entered = Door { ..door.leading(@to), width: @width else door.width, is_locked: @is_locked }

  // There's one for each space, so that a spot never moves to another when the door does.
  var drafts = List.filled_by(spaces.size, space => Draft.of(door.spot_in(space)))

  // A door that may be one that's already recorded gets no far side until the interview has asked.
  live sides: List<Int> = if @to is :space(other)
      and (@to == door.to or is_new_doorway(index, @to)) {
    [door.from, other]
  } else {
    [door.from]
  }

  fn save() {
    (beyond, measured) = (@to, @width else return)
    if @sides.first_where(side => @drafts[side].is_refused(spaces[side])) is some(side) {
      return placing.focus_distance(side)
    }

    spots = @sides.map(side => (side, @drafts[side].spot_in(spaces[side])))
    inspection.change(survey => {
      survey.correct_door(index, beyond, measured, @is_locked)
      for (side, spot) in spots { survey.place_door(index, side, spot) }
    })

    close()
    if inspection.current.question.doubt() is not none { Window.focus("question") }
  }

  fn remove() {
    inspection.change(survey => survey.remove_door(index))
    close()
  }

  <dialog.Dialog aria-label="Door {door.name()}" on.close={close()}>
    <form on.submit={save()}>
      <h2>"Door {door.name()}, in {spaces[door.from].name}"</h2>
      <DoorFields width={edit @width} is_locked={edit @is_locked}/>
      <label>
        "Leads to"
        <select value={edit @chosen}>
          for position, (_, label) in @places key position {
            <option value={position}>{label}</option>
          }
        </select>
      </label>
      for side in @sides {
        <SpotFields door={@entered} index={side} draft={edit @drafts[side]}/>
      }
      <Buttons on.remove={remove()}/>
    </form>
  </dialog.Dialog>
}

fn is_new_doorway(index: Int, to: Beyond) -> Bool {
  index < inspection.floor.doors.size
    and interview.question_before_joining(inspection.floor, index, to) is none
}

fn destinations(door: Door, spaces: [Space]) -> List<(Beyond, Text)> {
  var places: List<(Beyond, Text)> = [(:outside, "Outside"), (:unexplored, "Unexplored")]
  for index, space in spaces {
    if index != door.from { places.push((:space(index), copy space.name)) }
  }

  places
}

view Buttons(on.remove) {
  if inspection.trial is not none {
    <p class="muted">"This is as it was found. Saving or removing it drops the tried changes."</p>
  }
  <footer>
    <button type="button" class="ghost remove" on.click={on.remove()}>"Remove"</button>
    <button type="button" on.click={close()}>"Cancel"</button>
    <button class="primary">"Save"</button>
  </footer>
}
