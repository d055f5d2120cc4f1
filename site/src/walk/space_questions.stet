// The questions about a room or a corridor that the inspector has just walked into.
import icons
import ../inspection
import ../rules/code { Use }
import ../rules/floor { Side }
import ./measurements { SizeFields }
import ./parts { BackButton, Choice, Prompt, reply }

pub table icon_for(use: Use) -> icons.Drawing {
  :standing  => icons.users
  :seated    => icons.armchair
  :tables    => icons.utensils
  :classroom => icons.graduation_cap
  :workplace => icons.briefcase
  :storage   => icons.archive
  :corridor  => icons.footprints
}

table usual_name(use: Use) -> Str {
  :standing or :seated => "Hall"
  :tables              => "Meeting room"
  :classroom           => "Classroom"
  :workplace           => "Office"
  :storage             => "Store"
  :corridor            => "Corridor"
}

fn whereabouts(via: Int?) -> Text {
  door = inspection.floor.doors.get(via else -1) else return "Start in the main room"
  "Through door {door.name()}"
}

pub view UseQuestion(via: Int?) {
  <Prompt place={whereabouts(via)}>"What's this space used for?"</Prompt>
  <div class="choices">
    for use in Use.all {
      <Choice
        label={use.label}
        hint={use.examples}
        icon={icon_for(use)}
        on.click={reply(:use(use))}
      />
    }
  </div>
  if via is not none { <BackButton/> }
}

pub view SizeQuestion(via: Int?, use: Use) {
  var name = ""
  var length: Side? = none
  var width: Side? = none
  live suggested_name = inspection.floor.unused_name(
    if via is none and use != :corridor { "Main hall" } else { usual_name(use) }
  )

  fn submit() {
    chosen_name: Text = if @name.is_blank() { @suggested_name } else { @name.trim() }
    reply(:size(chosen_name, @length else return, @width else return))
  }

  <Prompt place={whereabouts(via)}>"How big is it?"</Prompt>
  <form on.submit={submit()}>
    <SizeFields use={use} length={edit @length} width={edit @width}/>
    <label>"Name" <input maxlength="40" placeholder={@suggested_name} value={edit @name}/></label>
    <footer><BackButton/><button class="primary">"Next"</button></footer>
  </form>
}
