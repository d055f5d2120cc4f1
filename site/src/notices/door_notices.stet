// The door notices, which are shown in place of the report.
import icons { Icon }
import ../inspection
import ../report/wording
import ../rules/notices { Notice }
import ./sheet { NoticeSheet }

var is_asked_for = false

live are_any = inspection.is_finished
  and inspection.as_found is some(findings)
  and findings.full_house().sum() > 0

pub live are_shown = @is_asked_for and @are_any

// Once the report has come back, it stays.
task forget_when_there_are_none {
  restart on @are_any

  if not @are_any { @is_asked_for = false }
}

pub view NoticesButton() {
  fn show() {
    @is_asked_for = true
    Window.focus("door-notices")
  }

  <button id="show-notices" class="ghost" disabled={not @are_any} on.click={show()}>
    "Door notices"
  </button>
}

pub view Notices() {
  // A notice is posted as fact, so it's never of a change that was only tried.
  live current: List<Notice> = match inspection.as_found {
    some(findings) => notices.of_floor(inspection.floor, findings)
    none => []
  }

  fn go_back() {
    @is_asked_for = false
    Window.focus("show-notices")
  }

  <section class="notices" aria-labelledby="door-notices">
    <header>
      <h2 id="door-notices" tabindex="-1">{@current.size.with_noun("door notice")}</h2>
      <button on.click={go_back()}><Icon name={icons.arrow_left}/>"Back to the report"</button>
      <button class="primary" on.click={Window.print()}>
        <Icon name={icons.printer}/>"Print the notices"
      </button>
      if not inspection.has_sample_code { <p class="alert warning">{wording.code_differs}</p> }
      if inspection.trial is not none {
        <p class="alert warning">
          "These are for the floor as found. They leave out the changes that are only being tried."
        </p>
      }
    </header>
    for notice in @current key notice.room {
      <NoticeSheet notice={notice} floor={inspection.floor} title={inspection.current.title}/>
    }
  </section>
}
