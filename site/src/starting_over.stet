// Replaces the survey that's open, asking first if that would lose someone's work.
import widgets/dialog
import ./inspection
import ./rules/floor { Floor }
import ./rules/samples { Sample }
import ./rules/survey { Survey }

pub fn with_new_floor() { with_floor("Untitled floor", Floor()) }

pub fn with_sample(sample: Sample) { with_floor(sample.title, sample.floor()) }

// Every survey that starts here keeps the code as it has been edited.
action with_floor(title: Text, floor: Floor) {
  skip if running

  if not await may_replace() { return }
  inspection.change(survey => survey = Survey(title, copy floor, survey.code))
  if floor.spaces.is_empty() { Window.focus("question") }
}

pub fn may_replace() -> Bool {
  if inspection.is_sample or inspection.floor.spaces.is_empty() { return true }
  await dialog.confirm(
    "Replace “{inspection.current.title}”?",
    detail: "This browser keeps one floor at a time. Undo can bring it back until you close the page.",
    accept: "Replace",
  )
}
