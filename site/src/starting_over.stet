// Replaces the survey that's open, asking first if that would lose someone's work or change the
// code.
import widgets/dialog
import ./code_figures
import ./inspection
import ./rules/code { Code }
import ./rules/floor { Floor }
import ./rules/samples { Sample }
import ./rules/survey { Survey }

pub fn with_new_floor() { with_floor("Untitled floor", Floor()) }

pub fn with_sample(sample: Sample) { with_floor(sample.title, sample.floor()) }

// Every survey that starts here keeps the code as it has been edited.
action with_floor(title: Text, floor: Floor) {
  skip if running

  if not await may_replace(copy inspection.code) { return }
  inspection.change(survey => survey = Survey(title, copy floor, survey.code))
  if floor.spaces.is_empty() { Window.focus("question") }
}

// A file brings its own code, so that it shows the limit that it was saved with.
pub fn with_survey(opened: Survey) {
  // If another tab changes the code while the question is open, it has to be asked again.
  loop {
    asked_about = copy inspection.code
    if not await may_replace(opened.code) { return }
    if inspection.code == asked_about { break }
  }

  inspection.change(survey => survey = copy opened)
}

fn may_replace(next_code: Code) -> Bool {
  claim if result and next_code != old inspection.code { dialog.confirm returned true }
  claim result or dialog.confirm returned false

  var losses = List<Text>()
  if not inspection.is_sample and not inspection.floor.spaces.is_empty() {
    losses.push("This browser keeps one floor at a time.")
  }

  if inspection.code != next_code {
    losses.push("The file brings its own code, in place of the one that you have now.")
    losses.append(figures_that_differ(inspection.code, next_code))
  }

  if losses.is_empty() { return true }
  await dialog.confirm(
    "Replace “{inspection.current.title}”?",
    detail: "{losses.join("\n")}\nUndo can bring it back until you close the page.",
    accept: "Replace",
  )
}

fn figures_that_differ(open: Code, in_file: Code) -> List<Text> {
  var sentences = List<Text>()
  theirs = code_figures.of_code(in_file)
  for row, now in code_figures.of_code(open) {
    if theirs[row].amount != now.amount {
      sentences.push("{now.name}: {now.amount} now, {theirs[row].amount} in the file.")
    }
  }

  sentences
}
