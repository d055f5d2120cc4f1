// Saves a survey to a file and opens it again, since the browser keeps only one.
import browser
import json
import widgets/toasts
import ./inspection
import ./rules/survey { Survey }
import ./starting_over

// The largest survey takes a few kilobytes.
const largest_file = 100_000

pub fn save() {
  Files.download(File([json.encode(inspection.current)], "{inspection.current.title}.json"))
}

pub action open(file: File) {
  queue if running

  text = if Files.size(file) <= largest_file { await Files.read_text(file) } else { none }
  opened = json.try_decode<Survey>(text else "") else {
    toasts.show("That file isn't a floor that was saved from this page.", kind: :error)
    return
  }

  await starting_over.with_survey(opened)
}
