// The survey that's open, which is saved in the browser, and all that follows from it.
import storage
import extra/undo
import ./rules/advice { Suggestion }
import ./rules/code { Code }
import ./rules/findings { Findings }
import ./rules/samples { Sample }
import ./rules/survey { Survey }

const first_sample = Sample.village_hall

// Undo would take back another tab's work along with this one's.
live store = storage.slot(
  "survey",
  Survey(first_sample.title, first_sample.floor(), Code {}),
  on.outside_change: @history.clear(),
)

var history = undo.History<Survey>.new(max_steps: 200)

pub live current = @store.value
pub live floor = @current.floor
pub live code = @current.code

// These two are none if the search gave up.
live settled: Findings? = Findings.of(@floor, @code) catch _ { none }
pub live suggestions: List<Suggestion>? = advice.suggestions(@floor, @code) catch _ { none }

pub live is_settled = @settled is not none
pub live findings: Findings = @settled else Findings.with_nobody(@floor, @code)
pub live is_sample = Sample.all.any(sample => sample.floor() == @floor)
pub live was_unreadable = @store.is_unreadable
pub live can_undo = @history.can_undo()
pub live can_redo = @history.can_redo()

// Makes a change as one step for Undo.
pub fn change(make_change: fn(edit Survey)) {
  var changed = copy @current
  @history.change(edit changed, make_change)
  @store.set(changed)
}

pub fn undo_change() {
  var changed = copy @current
  if @history.undo(edit changed) { @store.set(changed) }
}

pub fn redo_change() {
  var changed = copy @current
  if @history.redo(edit changed) { @store.set(changed) }
}
