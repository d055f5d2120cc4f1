// The pieces that every question is made of.
import icons { Icon }
import ../inspection
import ../rules/interview { Answer }

pub fn reply(given: Answer) {
  inspection.change(survey => survey.answer(given))

  // The questions that have a field give that the focus.
  match inspection.current.question {
    :size(_, _) | :door_width(_) => {}
    else => Window.focus("question")
  }
}

pub view Prompt(place: Str, children: view()) {
  <hgroup>
    <p class="place"><Icon name={icons.map_pin}/>{place}</p>
    <h2 id="question" tabindex="-1">children()</h2>
  </hgroup>
}

pub view Choice(label: Str, hint: Str = "", icon: icons.Drawing, ...button) {
  <button type="button" class="plain choice" aria-label={label} ...>
    <Icon name={icon}/>
    <span>
      <strong>{label}</strong> if not hint.is_empty() { <small>{hint}</small> }
    </span>
  </button>
}

pub view BackButton() {
  <button type="button" class="ghost back" on.click={reply(:back)}>
    <Icon name={icons.arrow_left}/>"Back"
  </button>
}
