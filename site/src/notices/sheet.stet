// One room's notice.
import ../report/wording
import ../rules/floor { Floor }
import ../rules/notices { Notice }

type Lettering = large | two_columns | medium | small

// How the ways out are printed, so that they fit one sheet even if every letter is a wide one.
// `longest` is the number of characters in the longest of them.
table lettering(doors: Int, longest: Int) -> Lettering {
  0..=3  | _      => :large
  0..=9  | 0..=26 => :large
  _      | 0..=22 => :two_columns
  0..=5  | _      => :medium
  0..=16 | 0..=36 => :medium
  _      | _      => :small
}

pub view NoticeSheet(notice: Notice, floor: Floor, title: Str) {
  <article class="notice">
    <hgroup><p>{title}</p><h3>{floor.spaces[notice.room].name}</h3></hgroup>
    if notice.allowed == 0 {
      <p class="closed">"Not to be occupied"</p>
    } else {
      <Maximum allowed={notice.allowed}/>
      <WaysOut lines={notice.ways_out.map(door => wording.way_out(door, notice.room, floor))}/>
      if not notice.further_on.is_empty() {
        <p class="further-on">{wording.further_on(notice.further_on)}</p>
      }
    }
    <small>{wording.made_up_warning}</small>
  </article>
}

// The figure is as large as its digits leave room for.
view Maximum(allowed: Int) {
  digits = max("{allowed}".size, 3)

  <p class="maximum">
    "Maximum "
    <span>
      <strong style.font-size="{90 / digits}cqw">{allowed.with_commas()}</strong>
      " {wording.person_or_people(allowed)}"
    </span>
  </p>
}

view WaysOut(lines: List<Text>) {
  longest = lines.map(line => line.char_count()).max() else 0

  <div class="ways-out">
    <h4>"Keep unlocked and clear:"</h4>
    <ul class="in-{lettering(lines.size, longest).name}">
      for line in lines { <li>{line}</li> }
    </ul>
  </div>
}
