// The three answers, which are the limit, the bottleneck and the best door change, or why there are
// none.
import icons { Icon }
import ../inspection
import ../rules/advice { Suggestion }
import ../rules/floor { max_doors }
import ./prose { Prose }
import ./wording

live full_house = inspection.findings.full_house().sum()

pub view Verdict() {
  <section class="verdict" aria-label="Findings">
    <Limit/>
    <WorstBottleneck/>
    <BestChanges/>
  </section>
}

pub view NoVerdict() {
  <p class="alert warning" role="alert">
    "The limit couldn't be worked out, since these rooms have too many ways to share their exits. A small change to a door's width or to the code is likely to settle it."
  </p>
}

view Limit() {
  live limit = inspection.findings.limit

  <article class="limit report-card" class.is-tried={inspection.trial is not none} role="status">
    <h2>
      if inspection.trial is not none {
        "Limit if changed"
      } else if inspection.is_finished {
        "Headcount limit"
      } else {
        "Limit so far"
      }
    </h2>
    <p class="figure">{@limit.with_commas()}</p>
    <p class="basis">"The floor area has room for {@full_house.with_commas()}"</p>
    if not inspection.has_sample_code { <p class="own-code">{wording.code_differs}</p> }
  </article>
}

view WorstBottleneck() {
  live bottlenecks = inspection.findings.bottlenecks

  <article class="bottleneck report-card" class.is-clear={@bottlenecks.is_empty()}>
    <h2><Icon name={icons.hourglass}/>"Bottleneck"</h2>
    if @bottlenecks.first() is some(worst) {
      <h3>{wording.headline(worst, inspection.shown_floor)}</h3>
      <p>
        <Prose
          text={wording.explanation(
            worst, inspection.shown_floor, inspection.code, inspection.findings,
          )}
        />
      </p>
      <p class="cost">
        <Prose text="That keeps out {wording.people(worst.kept_out)}."/>
        if worst.kept_out < @full_house - inspection.findings.limit {
          " The rooms below show what keeps out the rest."
        }
      </p>
    } else if @full_house == 0 {
      <h3>"Nothing yet"</h3>
      <p>"There's no room here that holds anyone."</p>
    } else {
      <h3>"Only the floor area"</h3>
      <p>"There are enough ways out for every room to be full."</p>
    }
  </article>
}

view BestChanges() {
  <article class="changes report-card">
    <h2><Icon name={icons.wrench}/>"Best door change"</h2>
    if inspection.suggestions is none {
      <h3>"Couldn't be worked out"</h3>
      <p>"Trying every door would take too long on this floor. Pick one on the map to try it."</p>
    } else if inspection.suggestions is some(suggestions) and not suggestions.is_empty() {
      <ol tabindex="-1">
        // Each gets a button of its own, so that a double click can't go on to try the next.
        for suggestion in suggestions key suggestion { <Advice suggestion={suggestion}/> }
      </ol>
    } else if @full_house == 0 {
      <h3>"Nothing yet"</h3>
      <p>"Each door will be tried wider, or unlocked."</p>
    } else if inspection.findings.bottlenecks.is_empty() {
      <h3>"None needed"</h3>
      <p>"No door is holding the limit down."</p>
    } else {
      <h3>"None found"</h3>
      <p><Prose text={wording.fruitless_changes(inspection.shown_floor)}/></p>
    }
    if not inspection.shown_floor.can_add_door()
        and not inspection.findings.bottlenecks.is_empty() {
      <p>"A new exit wasn't tried, since a floor can have {max_doors} doors at most."</p>
    }
  </article>
}

view Advice(suggestion: Suggestion) {
  live instruction = wording.instruction(suggestion.change, inspection.shown_floor)

  <li>
    <span class="instruction"><Prose text={@instruction}/></span>
    <span class="gain">"+{(suggestion.limit - inspection.findings.limit).with_commas()}"</span>
    <button
      class="small"
      aria-label="Try it: {@instruction}"
      on.click={inspection.try_change(suggestion.change)}
    >
      "Try it"
    </button>
  </li>
}
