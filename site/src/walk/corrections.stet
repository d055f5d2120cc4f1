// Dialogs that correct a space or a door after it has been recorded.
import widgets/dialog
import widgets/toasts
import ../inspection
import ../rules/code { DoorWidth, Use }
import ../rules/floor { Beyond, Door, Floor, Side, Space }
import ./measurements { DoorFields, SizeFields }

pub type Subject = space(Int) | door(Int)

// The floor is kept too, since the subject's number may mean something else on any other.
var opened: (Subject, Floor)? = none

// A dialog is of the floor as it was found, so that saving it can't record a change that was tried.
pub fn open(subject: Subject) {
  if subject is :door(index) and index >= inspection.floor.doors.size {
    toasts.show("That exit is only being tried. It can be corrected once it's been done.")
    return
  }

  @opened = (subject, copy inspection.floor)
}

fn close() { @opened = none }

// Another tab can change the floor while a dialog is open.
task close_when_stale {
  restart on inspection.floor

  if @opened is some((_, floor)) and floor != inspection.floor { close() }
}

pub view Corrections() {
  if @opened is some((subject, floor)) {
    match subject {
      :space(index) => <SpaceDialog index={index} space={floor.spaces[index]}/>
      :door(index) => <DoorDialog index={index} door={floor.doors[index]} spaces={floor.spaces}/>
    }
  }
}

view SpaceDialog(index: Int, space: Space) {
  var name = copy space.name
  var use = space.use
  var length: Side? = space.length
  var width: Side? = space.width

  fn save() {
    corrected = Space {
      ..space,
      name: if @name.is_blank() { copy space.name } else { @name.trim() },
      use: @use,
      length: @length else return,
      width: @width else return,
    }

    inspection.change(survey => survey.correct_space(index, corrected))
    close()
  }

  fn remove() {
    inspection.change(survey => survey.remove_space(index))
    close()
  }

  fn save_and_add_door() {
    save()
    inspection.change(survey => survey.look_for_doors(index))
    Window.focus("question")
  }

  <dialog.Dialog aria-label={space.name} on.close={close()}>
    <form on.submit={save()}>
      <h2>{space.name}</h2>
      <label>"Name" <input maxlength="40" value={edit @name}/></label>
      <label>
        "Use"
        <select value={edit @use}>
          for choice in Use.all { <option value={choice.name}>{choice.label}</option> }
        </select>
      </label>
      <SizeFields use={@use} length={edit @length} width={edit @width}/>
      <button
        type="button"
        disabled={@length is none or @width is none}
        on.click={save_and_add_door()}
      >
        "Save, and add a door here"
      </button>
      <Buttons on.remove={remove()}/>
    </form>
  </dialog.Dialog>
}

view DoorDialog(index: Int, door: Door, spaces: List<Space>) {
  var width: DoorWidth? = door.width
  var is_locked = door.is_locked
  live places = destinations(door, spaces)
  var chosen: Int = destinations(door, spaces).find_where(((to, _)) => to == door.to)
    else panic("it leads somewhere")

  fn save() {
    (to, measured) = (@places[@chosen].0, @width else return)
    inspection.change(survey => survey.correct_door(index, to, measured, @is_locked))
    close()
    if inspection.current.question.doubt() is not none { Window.focus("question") }
  }

  fn remove() {
    inspection.change(survey => survey.remove_door(index))
    close()
  }

  <dialog.Dialog aria-label="Door {door.name()}" on.close={close()}>
    <form on.submit={save()}>
      <h2>"Door {door.name()}, in {spaces[door.from].name}"</h2>
      <DoorFields width={edit @width} is_locked={edit @is_locked}/>
      <label>
        "Leads to"
        <select value={edit @chosen}>
          for position, (_, label) in @places key position {
            <option value={position}>{label}</option>
          }
        </select>
      </label>
      <Buttons on.remove={remove()}/>
    </form>
  </dialog.Dialog>
}

fn destinations(door: Door, spaces: [Space]) -> List<(Beyond, Text)> {
  var places: List<(Beyond, Text)> = [(:outside, "Outside"), (:unexplored, "Unexplored")]
  for index, space in spaces {
    if index != door.from { places.push((:space(index), copy space.name)) }
  }

  places
}

view Buttons(on.remove) {
  if inspection.trial is not none {
    <p class="muted">"This is as it was found. Saving or removing it drops the tried changes."</p>
  }
  <footer>
    <button type="button" class="ghost remove" on.click={on.remove()}>"Remove"</button>
    <button type="button" on.click={close()}>"Cancel"</button>
    <button class="primary">"Save"</button>
  </footer>
}
