// One room's notice.
import ../report/wording
import ../rules/floor { Floor }
import ../rules/notices { Notice }

pub view NoticeSheet(notice: Notice, floor: Floor, title: Str) {
  <article class="notice">
    <hgroup><p>{title}</p><h3>{floor.spaces[notice.room].name}</h3></hgroup>
    if notice.allowed == 0 {
      <p class="closed">"Not to be occupied"</p>
    } else {
      <Maximum allowed={notice.allowed}/>
      <div class="ways-out">
        <h4>"Keep unlocked and clear:"</h4>
        <ul>
          for door in notice.ways_out key door.letter {
            <li>{wording.way_out(door, notice.room, floor)}</li>
          }
        </ul>
      </div>
    }
    <small>{wording.made_up_warning}</small>
  </article>
}

// The figure is as large as its digits leave room for.
view Maximum(allowed: Int) {
  digits = max("{allowed}".size, 3)

  <p class="maximum">
    "Maximum "
    <span>
      <strong style.font-size="{90 / digits}cqw">{allowed.with_commas()}</strong>
      " {wording.person_or_people(allowed)}"
    </span>
  </p>
}
