// The bar along the top, for what applies to a whole survey.
import icons { Icon }
import widgets/dialog
import widgets/menus
import ./inspection
import ./rules/floor { Floor }
import ./rules/samples { Sample }
import ./rules/survey { Survey }

pub fn start_new_floor() { start_over("Untitled floor", Floor()) }

// Every survey that starts here keeps the code as it has been edited.
action start_over(title: Text, floor: Floor) {
  skip if running

  if not await may_replace() { return }
  inspection.change(survey => survey = Survey(title, copy floor, survey.code))
  if floor.spaces.is_empty() { Window.focus("question") }
}

fn may_replace() -> Bool {
  if inspection.is_sample or inspection.floor.spaces.is_empty() { return true }
  await dialog.confirm(
    "Replace “{inspection.current.title}”?",
    detail: "This browser keeps one floor at a time. Undo can bring it back until you close the page.",
    accept: "Replace",
  )
}

pub view Toolbar() {
  <header class="toolbar">
    <h1><span class="logo"><Icon name={icons.door_open}/></span>"Enough Ways Out"</h1>
    <div class="actions">
      <button
        class="ghost icon"
        aria-label="Undo"
        data-tip="Undo"
        disabled={not inspection.can_undo}
        on.click={inspection.undo_change()}
      >
        <Icon name={icons.undo_2}/>
      </button>
      <button
        class="ghost icon"
        aria-label="Redo"
        data-tip="Redo"
        disabled={not inspection.can_redo}
        on.click={inspection.redo_change()}
      >
        <Icon name={icons.redo_2}/>
      </button>
      <menus.Menu class="ghost">
        view label() { "Examples" }
        for sample in Sample.all {
          <menus.MenuItem on.click={start_over(sample.title, sample.floor())}>
            {sample.title}
          </menus.MenuItem>
        }
      </menus.Menu>
      <button on.click={start_new_floor()}><Icon name={icons.plus}/>"New floor"</button>
    </div>
  </header>
}
