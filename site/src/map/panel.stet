// The map, with the controls for its fire drill.
import icons { Icon }
import ../inspection
import ../report/prose { Prose }
import ../report/wording
import ./drill
import ./viewport { Viewport }

// A printout has no controls to show that its map is of a full house, or of only a part of the
// floor.
pub fn reset_for_printing() {
  drill.set_full_house(false)
  drill.lose(none)
  viewport.show_all_for_printing()
}

task hear_the_browser_print {
  loop {
    await Window.wait_for(["beforeprint"])
    reset_for_printing()
  }
}

pub view MapPanel() {
  <section class="map dark" aria-label="Map">
    <header>
      <h2>{inspection.current.title}</h2>
      <p class="key"><span class="crowd">"People"</span><span class="pinch">"Bottleneck"</span></p>
      <div class="segmented" role="group" aria-label="Crowd">
        <button
          class="small"
          aria-pressed={not drill.is_full_house}
          on.click={drill.set_full_house(false)}
        >
          "At the limit"
        </button>
        <button
          class="small"
          aria-pressed={drill.is_full_house}
          on.click={drill.set_full_house(true)}
        >
          "Full house"
        </button>
      </div>
    </header>
    if inspection.shown_floor.spaces.is_empty() {
      <div class="blank">
        <Icon name={icons.footprints}/>
        <p>"The map grows as you answer, one door at a time."</p>
      </div>
    } else {
      <Viewport/>
      <footer>
        if not drill.usable_doors.is_empty() { <DrillControls/> }
        <Outcome/>
      </footer>
    }
  </section>
}

view DrillControls() {
  <div class="drill" role="group" aria-label="Lose a door">
    <span class="prompt"><Icon name={icons.flame}/>"Lose a door"</span>
    for door in drill.usable_doors {
      name = inspection.shown_floor.doors[door].name()
      is_lost = drill.lost == door
      <button
        class="plain letter"
        aria-label="Lose door {name}"
        aria-pressed={is_lost}
        on.click={drill.lose(if is_lost { none } else { door })}
      >
        {name}
      </button>
    }
    if drill.lose_each_in_turn.running {
      <button class="small" on.click={drill.lose(none)}><Icon name={icons.square}/>"Stop"</button>
    } else {
      <button class="small" on.click={drill.lose_each_in_turn()}>
        <Icon name={icons.play}/>"Each in turn"
      </button>
    }
  </div>
}

view Outcome() {
  live crowd = drill.crowd.sum()
  live is_short = drill.outcome.escaped < @crowd

  <p class="outcome" class.is-short={@is_short} role="status">
    if inspection.is_settled or drill.is_full_house {
      <Prose
        text={wording.drill_outcome(
          drill.lost.map(door => inspection.shown_floor.doors[door]),
          @crowd,
          drill.outcome.escaped,
        )}
      />
    } else {
      "No limit was found, so the rooms are shown empty."
    }
    if @is_short and not drill.is_full_house {
      " The code lets up to {inspection.code.single_exit_allowance} depend on one doorway."
    }
  </p>
}
