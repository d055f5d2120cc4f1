// What the page tests do and read.
import json
import test_tabs { BrowserTab, css, open_tab }
import ./rules/code { Code }
import ./rules/floor { Floor }
import ./rules/survey { Survey }

pub fn tab_showing(floor: Floor, code: Code = Code {}, title: Str = "Stored") -> BrowserTab {
  tab = open_tab("/")
  store_floor(tab, floor, code: code, title: title)
  tab
}

// The page takes this for another tab's work.
pub fn store_floor(tab: BrowserTab, floor: Floor, code: Code = Code {}, title: Str = "Stored") {
  tab.store(:local, "survey", json.encode(Survey(title, copy floor, code)))
}

pub fn saved_floor(tab: BrowserTab) -> Floor {
  json.decode<Survey>(tab.stored(:local, "survey") else panic("nothing has been saved")).floor
}

pub fn walks(tab: BrowserTab) -> List<Text> { tab.texts(css(".rooms tbody td:nth-child(3)")) }

pub fn limit(tab: BrowserTab) -> Text { tab.texts(css(".limit .figure"))[0] }

pub fn bottleneck(tab: BrowserTab) -> List<Text> { tab.texts(css(".bottleneck h3, .bottleneck p")) }

pub fn advice(tab: BrowserTab) -> List<Text> {
  tab.texts(css(".changes .instruction, .changes .gain"))
}

pub fn shown_cautions(tab: BrowserTab) -> List<Text> { tab.texts(css(".cautions li")) }

// Tries a door change, and records it.
pub fn carry_out(tab: BrowserTab, instruction: Str) {
  tab.click("Try it: {instruction}")
  tab.click("It's been done")
}

pub fn open_example(tab: BrowserTab, title: Str) {
  tab.click("Examples")
  tab.click(css("[role=menuitem]", text: title))
}

// Returns what's in the file.
pub fn save_to_a_file(tab: BrowserTab) -> List<u8> {
  tab.click("Save to a file")
  (tab.downloads().last() else panic("nothing was downloaded")).body
}

pub fn open_file(tab: BrowserTab, contents: [u8]) {
  tab.add_file("floor.json", "application/json", contents)
  tab.type(css("input[type=file]"), "floor.json")
}

// Leaves the code's editor open.
pub fn enter_figure(tab: BrowserTab, label: Str, figure: Str) {
  tab.click("Sample code")
  tab.type(label, figure)
  tab.press("enter")
}

// Locks a door from the map, or unlocks one that's locked.
pub fn toggle_lock(tab: BrowserTab, door: Str) {
  tab.click("Edit door {door}")
  tab.click("Locked or blocked")
  tab.click("Save")
}

// A sheet of A4 in pixels, less margins of 10 mm for the report, and 12 mm for a notice.
pub table Paper | width: Int | height: Int {
  report        | 718        | 1047
  notice        | 703        | 1031
}

pub fn print(tab: BrowserTab, paper: Paper) {
  tab.resize(paper.width, paper.height)
  tab.set_printing(true)
}

// Answers the two questions about a new space. `spot` is for the door that led there, if any did.
pub fn describe(tab: BrowserTab, use: Str, name: Str, length: Str, width: Str, spot: Str = "") {
  is_through_a_door = question(tab)[0].starts_with("Through")
  tab.click(use)
  tab.type("Length (m)", length)
  tab.type("Width (m)", width)
  tab.type("Name", name)
  tab.click("Next")
  if is_through_a_door { answer_spot(tab, spot) }
}

pub fn record_door(tab: BrowserTab, width: Str, destination: Str, spot: Str = "") {
  tab.click("Yes, measure it")
  tab.type("Clear width (mm)", width)
  tab.click("Next")
  answer_spot(tab, spot)
  tab.click(destination)
}

// An empty spot is skipped.
pub fn answer_spot(tab: BrowserTab, spot: Str) {
  if spot.is_empty() { return tab.click("Skip") }
  enter_spot(tab, tab.texts(css(".question figcaption b"))[0], spot)
  tab.click("Next")
}

// Fills in the fields for a spot such as "Top 4".
pub fn enter_spot(tab: BrowserTab, space: Str, spot: Str) {
  (wall, along) = spot.cut(' ')
  tab.type("Wall in {space}", wall)
  tab.type("Distance in {space} (m)", along else panic("a spot has a distance"))
}

pub fn question(tab: BrowserTab) -> List<Text> { tab.texts(css(".question .place, .question h2")) }
