import test_tabs { BrowserTab, css, open_tab, wait }
import ./rules/code { Code }
import ./rules/helpers { hall_of }
import ./rules/samples { Sample }
import ./steps {
  advice, carry_out, enter_figure, limit, open_example, open_file, save_to_a_file, store_floor,
  tab_showing, walks,
}

with test_tabs

test "a saved floor opens again in another browser" {
  tab = open_tab("/")
  open_example(tab, "The Cellar Club")
  carry_out(tab, "Unlock door E")
  saved = save_to_a_file(tab)
  expect tab.downloads()[0].name == "The Cellar Club.json"

  other = open_tab("/", browser: "office")
  open_file(other, saved)
  expect limit(other) == "230" and other.is_visible("The Cellar Club")
}

// These were saved when sides and widths had one decimal.
const old_village_hall: [u8] = embed "old_files/village_hall.json"
const old_chapel: [u8] = embed "old_files/chapel.json"
const old_cellar: [u8] = embed "old_files/cellar.json"

// These were saved with two decimals, before doors had spots.
const village_hall_2: [u8] = embed "old_files/village_hall_2.json"
const chapel_2: [u8] = embed "old_files/chapel_2.json"
const cellar_2: [u8] = embed "old_files/cellar_2.json"

test "a floor that an earlier version saved still opens, from a file or from the browser" {
  set_time_limit(120s)
  (versions, expected, expected_walks, expected_advice) = each(
    (
      [old_village_hall, village_hall_2],
      "340",
      "23.4 m, 23.0 m, 19.4 m",
      "Add an exit of 900 mm to Main hall +180 Unlock door G +120 Widen door C to 1500 mm +120",
    ),
    ([old_chapel, chapel_2], "240", "35.1 m, 32.9 m", ""),
    (
      [old_cellar, cellar_2],
      "60",
      "16.6 m, 12.4 m",
      "Unlock door E +170 Add an exit of 900 mm to Dance floor +120",
    ),
  )
  saved = versions[each(0, 1)]
  tab = open_tab("/")
  tab.click("New floor")
  if each("file", "browser") == "file" {
    open_file(tab, saved)
  } else {
    tab.store(:local, "survey", saved.utf8_lossy())
    tab.reload()
  }

  expect limit(tab) == expected and tab.count(css(".alert, .cautions")) == 0
  expect walks(tab).join(", ") == expected_walks and advice(tab).join(" ") == expected_advice
  expect tab.is_visible("This floor is an example")
}

test "a file that isn't a floor, or has a door from nowhere, changes nothing" {
  tab = open_tab("/")
  damaged = save_to_a_file(tab).replace(`"from":4`, `"from":9`)
  for bytes in [damaged, "[1, 2]".bytes] {
    open_file(tab, bytes)
    expect tab.count(css(".toast[data-kind=error]")) > 0
    expect limit(tab) == "340" and tab.is_disabled("Undo")
  }
}

fn cellar_file(code: Code) -> Text {
  json.encode(Survey(Sample.cellar.title, Sample.cellar.floor(), code))
}

test "a file of 100,000 bytes opens, and one that's a byte longer is refused" {
  (size, expected) = each((100_000, "60"), (100_001, "340"))
  saved = cellar_file(Code {})
  tab = open_tab("/")
  open_file(tab, (saved + " ".repeat(size - saved.size)).bytes)
  expect limit(tab) == expected
  expect tab.is_visible("That file isn't a floor that was saved from this page.")
    == (size > 100_000)
}

fn edit_the_code(tab: BrowserTab) { enter_figure(tab, "Door width per person (mm)", "8") }

test "it asks before a file replaces a code that was edited" {
  tab = open_tab("/")
  saved = save_to_a_file(tab)
  edit_the_code(tab)
  open_file(tab, saved)
  expect limit(tab) == "212" and tab.has_text(css("dialog"), "its own code")
  tab.click("Replace")
  expect limit(tab) == "340"
}

test "whatever replaces the survey, it asks just when the floor or the code would be lost" {
  set_time_limit(120s)
  (has_own_floor, has_own_code) = (each(false, true), each(false, true))
  way = each("file", "example", "new floor")
  tab = open_tab("/")
  saved = save_to_a_file(tab)
  if has_own_floor { carry_out(tab, "Unlock door G") }
  if has_own_code { edit_the_code(tab) }
  match way {
    "file" => open_file(tab, saved)
    "example" => open_example(tab, "The Cellar Club")
    else => tab.click("New floor")
  }

  warning = tab.texts(css("dialog")).join("")
  if not warning.is_empty() { tab.click("Replace") }
  tab.reload()
  tab.click("Sample code")
  has_lost_code = has_own_code and tab.value("Door width per person (mm)") != "8.0"
  expect warning.contains("one floor at a time") == has_own_floor
  expect warning.contains("its own code") == has_lost_code
}

const differs = "The code differs from the sample"

fn open_the_cellar(tab: BrowserTab, code: Code) { open_file(tab, cellar_file(code).bytes) }

// What the open question says of each figure. Only those sentences have a colon.
fn figures_asked_about(tab: BrowserTab) -> List<Text> {
  question = tab.texts(css("dialog p")).join(" ")
  question.split_text(". ")
    .list()
    .filter(sentence => sentence.has(':'))
    .map(sentence => "{sentence}")
}

test "it asks before a file replaces the sample code, and then says that the code differs" {
  tab = open_tab("/")
  open_the_cellar(tab, Code { door_width_each: 2.5 })
  expect figures_asked_about(tab) == ["Door width per person: 5.0 mm now, 2.5 mm in the file"]
  tab.click("Cancel")
  expect limit(tab) == "340" and tab.is_disabled("Undo") and not tab.is_visible(differs)

  open_the_cellar(tab, Code { door_width_each: 2.5 })
  tab.click("Replace")
  open_example(tab, "Alder Green Village Hall")
  expect limit(tab) == "520" and tab.has_text(css(".limit"), differs)
  tab.click("Door notices")
  expect tab.has_text(css(".notices > header"), differs)
  expect tab.texts(css(".notice")).map(sheet => sheet.contains("differs")) == [false, false, false]

  tab.click("Sample code")
  tab.click("Restore the sample figures")
  expect not tab.screen().contains(differs)
  tab.click("Back to the report")
  expect limit(tab) == "340" and not tab.screen().contains(differs)
}

test "the question gives the floor, the code, each figure in the editor's order, and then Undo" {
  tab = open_tab("/")
  carry_out(tab, "Unlock door G")
  open_the_cellar(tab, Code { single_exit_allowance: 1, longest_dead_end: 20.5, tables_area: 1.25 })
  expect tab.texts(css("dialog p")) == [
    [
      "This browser keeps one floor at a time.",
      "The file brings its own code, in place of the one that you have now.",
      "May depend on one doorway: 60 people now, 1 person in the file.",
      "Longest dead end: 18.0 m now, 20.5 m in the file.",
      "Floor area per person, Tables: 1.50 m² now, 1.25 m² in the file.",
      "Undo can bring it back until you close the page.",
    ].join(" "),
  ]
}

test "a file with the sample's figures is asked about only once the code has been edited" {
  tab = open_tab("/")
  saved = each(old_cellar, cellar_2)
  open_file(tab, saved)
  expect tab.count(css("dialog")) == 0 and limit(tab) == "60"
  edit_the_code(tab)
  open_file(tab, saved)
  expect figures_asked_about(tab) == ["Door width per person: 8.0 mm now, 5.0 mm in the file"]
}

// The editor's rows, such as ("Longest dead end", "18.0 m"). It has to be on the screen.
fn figures_in_the_editor(tab: BrowserTab) -> List<(Text, Text)> {
  tab.texts(css(".figure-row > span")).map(label => {
    (name, unit) = label.cut_text(" (")
    ("{name}", "{tab.value(label)} {(unit else panic("it has a unit")).replace(")", "")}")
  })
}

// Says yes to each question. A figure may change only if the last one gave it, with both values.
fn expect_only_agreed_changes(tab: BrowserTab, open_the_file: fn()) {
  var before = figures_in_the_editor(tab), asked = List<Text>()
  open_the_file()
  while tab.count(css("dialog")) > 0 {
    (before, asked) = (figures_in_the_editor(tab), figures_asked_about(tab))
    wait(1s)
    tab.click("Replace")
  }

  var changed = List<Text>()
  for row, (name, figure) in figures_in_the_editor(tab) {
    was = before[row].1
    if figure != was { changed.push("{name}: {was} now, {figure} in the file") }
  }

  expect asked.size == changed.size
  for row, change in changed { expect asked[row].ends_with(change) }
}

test "a file changes no figure unless that was agreed to, whatever another tab does meanwhile" {
  set_time_limit(120s)
  (sample, edited) = (Code {}, Code { corridor_width_each: 5.05, storage_area: 9 })
  (open_code, brought) = (each(sample, edited), each(sample, edited))
  meanwhile: Code? = each(none, sample, Code { longest_walk: 30 })

  // The floor is the inspector's own, so there's a question even if the codes are the same.
  floor = hall_of(:tables, 6, 5, 900, [])
  tab = tab_showing(floor, code: open_code)
  tab.click("Sample code")
  expect_only_agreed_changes(tab, () => {
    open_the_cellar(tab, brought)
    if meanwhile is some(code) { store_floor(tab, floor, code: code) }
  })

  expect tab.is_visible(Sample.cellar.title) and tab.is_visible(differs) == (brought != sample)
}

test "any one figure of the editor's is enough to be asked about" {
  set_time_limit(120s)
  (tab, office) = (open_tab("/"), open_tab("/", browser: "office"))
  for one in [tab, office] { one.click("Sample code") }
  for label in office.texts(css(".figure-row > span")) {
    enter_figure(office, label, if label.starts_with("Narrowest") { "800" } else { "7" })
    saved = save_to_a_file(office)
    expect_only_agreed_changes(tab, () => open_file(tab, saved))
    expect figures_in_the_editor(tab) == figures_in_the_editor(office) and tab.is_visible(differs)
    for one in [tab, office] { one.click("Undo") }
  }
}
