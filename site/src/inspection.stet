// The survey that's open, which is saved in the browser, any changes that are being tried on it,
// and all that follows from them.
import storage
import extra/undo
import ./rules/advice { Change, Suggestion }
import ./rules/code { Code }
import ./rules/findings { Findings }
import ./rules/floor { Floor }
import ./rules/samples { Sample }
import ./rules/survey { Survey }

const first_sample = Sample.village_hall

// Undo would take back another tab's work along with this one's.
live store = storage.slot(
  "survey",
  Survey(first_sample.title, first_sample.floor(), Code {}),
  on.outside_change: {
    @history.clear()
    drop_trial()
  },
)

var history = undo.History<Survey>.new(max_steps: 200)

// `floor` is the floor with all of the changes made.
pub data Trial { changes: List<Change>, floor: Floor, limit_as_found: Int }

// It's no part of the survey, so nothing that saves the survey can save it.
pub var trial: Trial? = none

// The interview, the corrections and the door notices work on `floor`, which is as it was found.
// The map and the report are of `shown_floor`.
pub live current = @store.value
pub live floor = @current.floor
pub live shown_floor = if @trial is some(trial) { trial.floor } else { @floor }
pub live code = @current.code

// These three are none if the search gave up.
pub live as_found = findings_of(@floor, @code)
live settled = if @trial is some(trial) { findings_of(trial.floor, @code) } else { @as_found }
pub live suggestions: List<Suggestion>? = advice.suggestions(@shown_floor, @code) catch _ { none }

pub live is_finished = @current.question == :finished
pub live is_settled = @settled is not none
pub live findings: Findings = @settled else Findings.with_nobody(@shown_floor, @code)
pub live is_sample = Sample.all.any(sample => sample.floor() == @floor)
pub live has_sample_code = @code == Code {}
pub live was_unreadable = @store.is_unreadable
pub live can_undo = @trial is not none or @history.can_undo()
pub live can_redo = @history.can_redo()

fn findings_of(surveyed: Floor, applied: Code) -> Findings? {
  Findings.of(surveyed, applied) catch _ { none }
}

// Makes a change as one step for Undo.
pub fn change(make_change: fn(edit Survey)) {
  var changed = copy @current
  @history.change(edit changed, make_change)
  save(changed)
}

pub fn undo_change() {
  if @trial is not none { return drop_trial() }
  var changed = copy @current
  if @history.undo(edit changed) { save(changed) }
}

pub fn redo_change() {
  var changed = copy @current
  if @history.redo(edit changed) { save(changed) }
}

fn save(survey: Survey) {
  drop_trial()
  @store.set(survey)
}

pub fn try_change(tried: Change) {
  claim never uses Storage

  @trial = Trial {
    changes: (@trial?.changes else []) + [tried],
    floor: tried.made_to(copy @shown_floor),
    limit_as_found: @trial?.limit_as_found else @findings.limit,
  }
}

pub fn drop_trial() { @trial = none }

pub fn record_trial() {
  changes = copy (@trial else return).changes
  change(survey => {
    for done in changes { survey.carry_out(done) }
  })
}

// Whether this door of the shown floor is other than it was found.
pub fn is_tried(door: Int) -> Bool { @shown_floor.doors.get(door) != @floor.doors.get(door) }
