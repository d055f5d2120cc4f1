// The bar along the top, for what applies to a whole survey.
import icons { Icon }
import uploads
import widgets/menus
import ./inspection
import ./map/panel
import ./notices/door_notices { NoticesButton }
import ./rules/samples { Sample }
import ./starting_over
import ./survey_files

pub view Toolbar() {
  <header class="toolbar">
    <h1><span class="logo"><Icon name={icons.door_open}/></span>"Enough Ways Out"</h1>
    <div class="actions">
      <Tool
        label="Undo"
        icon={icons.undo_2}
        disabled={not inspection.can_undo}
        on.click={inspection.undo_change()}
      />
      <Tool
        label="Redo"
        icon={icons.redo_2}
        disabled={not inspection.can_redo}
        on.click={inspection.redo_change()}
      />
      <uploads.FileButton
        class="ghost icon"
        aria-label="Open a file"
        data-tip="Open a file"
        accept=".json"
        multiple={false}
        on.files={for file in value { survey_files.open(file) }}
      >
        <Icon name={icons.folder_open}/>
      </uploads.FileButton>
      <Tool label="Save to a file" icon={icons.download} on.click={survey_files.save()}/>
      <Tool
        label={if door_notices.are_shown { "Print" } else { "Print the report" }}
        icon={icons.printer}
        on.click={print_what_is_shown()}
      />
    </div>
    <div class="actions">
      <NoticesButton/>
      <menus.Menu class="ghost">
        view label() { "Examples" <Icon name={icons.chevron_down}/> }
        for sample in Sample.all {
          <menus.MenuItem on.click={starting_over.with_sample(sample)}>
            {sample.title}
          </menus.MenuItem>
        }
      </menus.Menu>
      <button on.click={starting_over.with_new_floor()}>
        <Icon name={icons.plus}/>"New floor"
      </button>
    </div>
  </header>
}

// That's the report, or the door notices. The page can't be drawn again once it has asked to print,
// so the map is reset first.
action print_what_is_shown() {
  skip if running

  panel.reset_for_printing()
  await next_draw()
  Window.print()
}

view Tool(label: Str, icon: icons.Drawing, ...button) {
  <button class="ghost icon" aria-label={label} data-tip={label} ...><Icon name={icon}/></button>
}
