// The changes that are only being tried, with the buttons that drop or record them.
import icons { Icon }
import ../inspection
import ./prose { Prose }
import ./wording

pub view TriedChanges() {
  if inspection.trial is some(trial) {
    <section class="trial report-card" aria-label="Tried changes">
      <h2><Icon name={icons.flask_conical}/>"Only tried, and not yet done"</h2>
      <ul>
        for index, change in trial.changes key index {
          <li><Prose text={wording.instruction(change, trial.floor)}/></li>
        }
      </ul>
      <footer>
        <p>
          "As found, the limit{if inspection.is_finished { "" } else { " so far" }} is {trial.limit_as_found.with_commas()}."
        </p>
        <button class="small" on.click={inspection.drop_trial()}>"Put it back"</button>
        <button class="small" on.click={inspection.record_trial()}>"It's been done"</button>
      </footer>
    </section>
  }
}
