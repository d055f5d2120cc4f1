// The door notices, which are shown in place of the report.
import icons { Icon }
import ../inspection
import ../report/wording
import ../rules/notices { Notice }
import ./sheet { NoticeSheet }

var is_asked_for = false

// A notice is posted as fact, so it's never of a change that was only tried.
live current: List<Notice> = match inspection.as_found {
  some(findings) if inspection.current.question == :finished =>
    notices.of_floor(inspection.floor, findings)
  else => []
}

pub live are_shown = @is_asked_for and not @current.is_empty()

// Once the report has come back, it stays.
task forget_when_there_are_none {
  restart on @current.is_empty()

  if @current.is_empty() { @is_asked_for = false }
}

pub view NoticesButton() {
  fn show() {
    @is_asked_for = true
    Window.focus("door-notices")
  }

  <button id="show-notices" class="ghost" disabled={@current.is_empty()} on.click={show()}>
    "Door notices"
  </button>
}

pub view Notices() {
  fn go_back() {
    @is_asked_for = false
    Window.focus("show-notices")
  }

  <section class="notices" aria-labelledby="door-notices">
    <header>
      <h2 id="door-notices" tabindex="-1">{@current.size.with_noun("door notice")}</h2>
      <button on.click={go_back()}><Icon name={icons.arrow_left}/>"Back to the report"</button>
      <button class="primary" on.click={Window.print()}>
        <Icon name={icons.printer}/>"Print the notices"
      </button>
      if not inspection.has_sample_code { <p class="alert warning">{wording.code_differs}</p> }
      if inspection.trial is not none {
        <p class="alert warning">
          "These are for the floor as found. They leave out the changes that are only being tried."
        </p>
      }
    </header>
    for notice in @current key notice.room {
      <NoticeSheet notice={notice} floor={inspection.floor} title={inspection.current.title}/>
    }
  </section>
}
