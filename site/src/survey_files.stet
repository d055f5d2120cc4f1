// Saves a survey to a file and opens it again, since the browser keeps only one.
import browser
import json
import widgets/toasts
import ./inspection
import ./rules/survey { Survey }
import ./starting_over

// The largest survey takes a few kilobytes.
const largest_file = 100_000

pub fn save() {
  Files.download(File([json.encode(inspection.current)], "{inspection.current.title}.json"))
}

// The file brings its own code, so that it shows the limit that it was saved with.
pub action open(file: File) {
  queue if running

  text = if Files.size(file) <= largest_file { await Files.read_text(file) } else { none }
  opened = json.try_decode<Survey>(text else "") else {
    toasts.show("That file isn't a floor that was saved from this page.", kind: :error)
    return
  }

  // If another tab changes the code while the question is open, it has to be asked again.
  loop {
    asked_about = copy inspection.code
    if not await starting_over.may_replace(opened.code) { return }
    if inspection.code == asked_about { break }
  }

  inspection.change(survey => survey = copy opened)
}
