// The report that the inspector hands over.
import test_tabs { BrowserTab, css, open_tab, wait }
import ./rules/floor { Space }
import ./rules/helpers { floor_of, largest_floor }
import ./rules/samples { Sample }
import ./steps {
  Paper, advice, bottleneck, describe, enter_figure, limit, print, record_door, tab_showing,
}

with test_tabs

fn fits_the_sheet(tab: BrowserTab) -> Bool {
  not tab.overflows_horizontally(css("html, .verdict article, .schedule"))
    and tab.bounding_boxes(css("table, .diagram"))
      .all(box => box.x >= 0.0 and box.x + box.width <= F64(Paper.report.width))
}

test "the printout has the floor's name, the findings, and every room and door" {
  tab = open_tab("/")
  print(tab, :report)
  expect tab.texts(css(".map h2, .limit h2")) == ["Headcount limit", "Alder Green Village Hall"]
  expect limit(tab) == "340" and bottleneck(tab)[0] == "Losing door A"
  expect advice(tab)[..2] == ["Add an exit of 900 mm to Main hall", "+180"]
  expect tab.texts(css(".rooms tbody tr")) == [
    "Main hall Standing crowd, 20.0 × 12.0 m 3 23.4 m 480 315 Losing door A",
    "Meeting room Tables, 9.0 × 6.0 m 1 23.0 m 36 23 Losing door A",
    "Kitchen Workplace, 6.0 × 4.0 m 1 19.4 m 4 2 Losing door A",
  ]
  expect tab.texts(css(".doors tbody tr"))[4..7] == [
    "Door E Side passage → Meeting room 850 mm 170 23 depend on it 36 left behind",
    "Door F Side passage → Kitchen 800 mm 160 2 depend on it 4 left behind",
    "Door G Kitchen → outside 750 mm locked – –",
  ]
  expect tab.texts(css(".doors tbody tr")).size == 8 and fits_the_sheet(tab)
}

test "the floor's name comes before the findings, so that it's on the first sheet" {
  tab = open_tab("/")
  print(tab, :report)
  name = tab.bounding_boxes(css("h2", text: "Alder Green Village Hall"))[0]
  expect name.y + name.height <= tab.bounding_box(css(".verdict")).y
}

test "it says which figures it was tested against, and leaves out the controls" {
  tab = open_tab("/")
  enter_figure(tab, "Door width per person (mm)", "8")
  controls = [
    ".sidebar",
    ".toolbar button",
    ".changes button",
    ".map header button",
    ".drill button",
    ".map [aria-label='Zoom in']",
  ]
  expect controls.all(control => tab.is_visible(css(control)))
    and not tab.is_visible(css(".print-only"))
  print(tab, :report)
  expect not controls.any(control => tab.is_visible(css(control)))
  expect limit(tab) == "212"
    and tab.has_text(css(".print-only"), "Each person needs 8.0 mm of door")
  expect tab.has_text(css(".page > footer"), "no substitute for a real fire code")
  expect tab.is_visible("The code differs from the sample")
  tab.set_printing(false)
  tab.click("Door notices")
  print(tab, :report)
  expect tab.is_visible("Main hall") and not tab.is_visible("The code differs from the sample")
}

test "it shows the whole map at the limit, whatever drill was on the screen" {
  tab = open_tab("/")
  for _ in 0..2 {
    tab.click("Full house")
    tab.click("Each in turn")
    tab.click("Zoom in")
    print(tab, :report)
    wait(3s)
    expect tab.texts(css(".outcome")) == ["With no door lost, everyone gets out: 340 people."]
    expect tab.texts(css(".space .count"))[0] == "315 of 480" and fits_the_sheet(tab)
    tab.set_printing(false)
  }
}

test "the page's own button resets the drill too" {
  tab = open_tab("/")
  tab.click("Full house")
  tab.click("Lose door A")
  tab.click("Print the report")
  expect tab.texts(css(".outcome")) == ["With no door lost, everyone gets out: 340 people."]
}

test "a walk-through that isn't finished doesn't print as if it were" {
  tab = open_tab("/")
  tab.click("New floor")
  describe(tab, "Standing crowd", "", "10", "9.5")
  record_door(tab, "900", "Outside")
  print(tab, :report)
  expect tab.texts(css(".limit h2, .limit .figure")) == ["Limit so far", "60"]
}

test "the largest floor fits the sheet, even with the longest names" {
  var floor = largest_floor(1, 26)
  for index, space in largest_floor(1, 26).spaces {
    floor.set_space(index, Space { ..space, name: "{"W".repeat(38)}{index}" })
  }

  tab = tab_showing(floor, title: "W".repeat(60))
  print(tab, :report)
  expect tab.texts(css(".rooms tbody tr")).size == 12
    and tab.texts(css(".doors tbody tr")).size == 26
  expect fits_the_sheet(tab)
}

fn count_units(texts: [Text]) -> Int {
  var count = 0, follows_digit = false
  for word in texts.join(" ").replace(".", "").replace(",", "").replace(")", "").words() {
    if follows_digit and word is "m" | "mm" | "m²" | "person" | "people" { count += 1 }
    follows_digit = word[word.size - 1].is_digit()
  }

  count
}

// Between them, these floors have each kind of sentence that gives a figure with its unit.
test "no figure can be parted from its unit" {
  set_time_limit(120s)
  floor = each(
    Sample.village_hall.floor(),
    Sample.chapel.floor(),
    floor_of(
      [(:standing, 20, 12), (:corridor, 150, 3), (:standing, 16, 12), (:storage, 48, 14)],
      [
        (0, :outside, 900), (0, :space(1), 2400), (0, :space(1), 2400), (1, :outside, 2400),
        (1, :outside, 2400), (2, :outside, 900), (3, :outside, 900), (3, :outside, 900),
      ],
    ),
  )

  tab = tab_showing(floor)
  if tab.count(css(".changes li")) > 0 { tab.click(css(".changes li:last-child button")) }
  print(tab, :report)

  // The map's own labels are drawn, and can't wrap.
  printed = tab.texts(css(".results > :not(.map), .outcome, .page > footer"))
  expect count_units(printed) > 20
    and count_units(tab.texts(css(".unbroken"))) == count_units(printed)
  expect tab.bounding_boxes(css(".unbroken")).all(box => box.height < 25.0)
}
