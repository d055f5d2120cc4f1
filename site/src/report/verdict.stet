// The three answers: the limit, the bottleneck and the best door change.
import icons { Icon }
import ../inspection
import ../rules/advice { Suggestion }
import ../rules/close_doors
import ../rules/distant_exits
import ../rules/floor { max_doors }
import ./prose { Prose }
import ./wording

live is_finished = inspection.current.question == :finished
live full_house = inspection.findings.full_house().sum()

pub view Verdict() {
  <section class="verdict" aria-label="Findings">
    <Limit/>
    <WorstBottleneck/>
    <BestChanges/>
  </section>
}

pub view TriedChanges() {
  if inspection.trial is some(trial) {
    <section class="trial" aria-label="Tried changes">
      <h2><Icon name={icons.flask_conical}/>"Only tried, and not yet done"</h2>
      <ul>
        for index, change in trial.changes key index {
          <li><Prose text={wording.instruction(change, trial.floor)}/></li>
        }
      </ul>
      <footer>
        <p>
          "As found, the limit{if @is_finished { "" } else { " so far" }} is {trial.limit_as_found.with_commas()}."
        </p>
        <button class="small" on.click={inspection.drop_trial()}>"Put it back"</button>
        <button class="small" on.click={inspection.record_trial()}>"It's been done"</button>
      </footer>
    </section>
  }
}

pub view Cautions() {
  live distant = distant_exits.of_crowd(inspection.findings.network, inspection.findings.allowed)
    .map(found => wording.exits_are_distant(found, inspection.shown_floor, inspection.code))
  live close = close_doors.of_crowd(inspection.findings.network, inspection.findings.allowed)
    .map(found => wording.ways_out_are_close(found, inspection.shown_floor))

  <CautionList subject="distant exits" sentences={@distant}/>
  <CautionList subject="doors close together" sentences={@close}/>
}

view CautionList(subject: Str, sentences: List<Text>) {
  if not sentences.is_empty() {
    <section class="cautions" aria-label="Cautions: {subject}">
      <h2><Icon name={icons.triangle_alert}/>"Caution: {subject}"</h2>
      <ul>
        for index, sentence in sentences key index { <li><Prose text={sentence}/></li> }
      </ul>
    </section>
  }
}

pub view NoVerdict() {
  <p class="alert warning" role="alert">
    "The limit couldn't be worked out, since these rooms have too many ways to share their exits. A small change to a door's width or to the code is likely to settle it."
  </p>
}

view Limit() {
  live limit = inspection.findings.limit

  <article class="limit" class.is-tried={inspection.trial is not none} role="status">
    <h2>
      if inspection.trial is not none {
        "Limit if changed"
      } else if @is_finished {
        "Headcount limit"
      } else {
        "Limit so far"
      }
    </h2>
    <p class="figure">{@limit.with_commas()}</p>
    <p class="basis">"The floor area has room for {@full_house.with_commas()}"</p>
    if not inspection.has_sample_code { <p class="own-code">{wording.code_differs}</p> }
  </article>
}

view WorstBottleneck() {
  live bottlenecks = inspection.findings.bottlenecks

  <article class="bottleneck" class.is-clear={@bottlenecks.is_empty()}>
    <h2><Icon name={icons.hourglass}/>"Bottleneck"</h2>
    if @bottlenecks.first() is some(worst) {
      <h3>{wording.headline(worst, inspection.shown_floor)}</h3>
      <p><Prose text={wording.explanation(worst, inspection.shown_floor, inspection.code, inspection.findings)}/></p>
      <p class="cost">
        <Prose text="That keeps out {wording.people(worst.kept_out)}."/>
        if worst.kept_out < @full_house - inspection.findings.limit {
          " The rooms below show what keeps out the rest."
        }
      </p>
    } else if @full_house == 0 {
      <h3>"Nothing yet"</h3>
      <p>"There's no room here that holds anyone."</p>
    } else {
      <h3>"Only the floor area"</h3>
      <p>"There are enough ways out for every room to be full."</p>
    }
  </article>
}

view BestChanges() {
  <article class="changes">
    <h2><Icon name={icons.wrench}/>"Best door change"</h2>
    if inspection.suggestions is none {
      <h3>"Couldn't be worked out"</h3>
      <p>"Trying every door would take too long on this floor. Pick one on the map to try it."</p>
    } else if inspection.suggestions is some(suggestions) and not suggestions.is_empty() {
      <ol tabindex="-1">
        // Each gets a button of its own, so that a double click can't go on to try the next.
        for suggestion in suggestions key suggestion { <Advice suggestion={suggestion}/> }
      </ol>
    } else if @full_house == 0 {
      <h3>"Nothing yet"</h3>
      <p>"Each door will be tried wider, or unlocked."</p>
    } else if inspection.findings.bottlenecks.is_empty() {
      <h3>"None needed"</h3>
      <p>"No door is holding the limit down."</p>
    } else {
      <h3>"None found"</h3>
      <p><Prose text={wording.fruitless_changes(inspection.shown_floor)}/></p>
    }
    if not inspection.shown_floor.can_add_door()
        and not inspection.findings.bottlenecks.is_empty() {
      <p>"A new exit wasn't tried, since a floor can have {max_doors} doors at most."</p>
    }
  </article>
}

view Advice(suggestion: Suggestion) {
  live instruction = wording.instruction(suggestion.change, inspection.shown_floor)

  <li>
    <span class="instruction"><Prose text={@instruction}/></span>
    <span class="gain">"+{(suggestion.limit - inspection.findings.limit).with_commas()}"</span>
    <button
      class="small"
      aria-label="Try it: {@instruction}"
      on.click={inspection.try_change(suggestion.change)}
    >
      "Try it"
    </button>
  </li>
}
