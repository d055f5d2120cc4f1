# Enough Ways Out

This page helps a fire inspector find how many people a floor can safely hold. You stand in a hall,
give its size and its use, and follow each door until you're outside. The page draws the escape
routes as you go. It then gives a headcount limit, the bottleneck that holds that down, and the door
changes that would help most.

The fire code that it comes with is made up, and the page is no substitute for a real code or a risk
assessment. Read the [known limits](#known-limits) before you rely on a figure.

## Running it

The page runs in the browser and has no server. It's written in Stet, and these commands are run from
this folder. The last two are the checks that every change has to pass, and the tests need Chromium.

    stet run --watch                  # serves it at http://127.0.0.1:8080
    stet release                      # writes the site to site/dist
    stet prove --thorough             # proves the claims
    stet test --thorough --scripts    # runs the tests

## A first walk-through

The page opens on an example. These answers record a hall that has an exit of its own, and a second
way out through a lobby. Press **Skip** whenever you're asked where a door is on the plan.

1. Press **Start a walk-through**, and choose **Standing crowd**. Give a length of 12, a width of 10
   and the name Hall, and press **Next**.
2. Press **Yes, measure it**, give a width of 1200, and press **Next**. Door A leads **Outside**.
3. Measure another door, of 900. Door B leads **Somewhere new**.
4. That's a **Corridor**, 4 long and 2 wide, named Lobby.
5. Measure a door there, of 1200. Door C leads **Outside**.
6. Press **No more doors here** for the lobby, and again for the hall.

The floor area has room for 240, but the headcount limit is **180**. The Bottleneck is **Losing door
A**, since everyone in Hall then has to get out by door B, which carries 180. The best door change is
**Widen door B to 1200 mm**, which lets in 60 more. Press its **Try it**, and the limit becomes 240.

From there, you can pick a room or a door on the map to correct or place it, or use **Lose a door** to
watch the crowd find another way. The code's figures are under **Sample code**, and **Door notices**
gives a sheet to post at each room's door. The floor is kept in the browser, and can be saved to a
file or printed.

## The rules

The figures in brackets are the sample code's. A space is a room or a corridor, and its load is how
many people its area has room for. A door's spot is where it is in a wall. Many of these rules settle
something that the brief in [SPEC.md](SPEC.md) leaves open.

### What must always hold

- A change that was only tried is never saved, or shown as found.
- No space lets more people pass through than its width carries, whatever its use.
- No walk is shorter than the real one in straight legs, from anywhere in the room, wherever its
  unplaced doors are.
- Placing a door that had no spot never lowers the limit.
- A floor with no spots, however old its file, has each space on a walk crossed from corner to
  corner, and gets the limit and the shares that follow from that.
- The notices' figures add up to the floor's headcount limit.
- Every door on a notice is usable, and reaches the outside without coming back through that room.
- A room that may hold anyone has every door of its routes to the outside on its notice.
- No room is closed while one with two or more could safely hand it a place.
- A file never changes the code unless the inspector agrees to it.

### The limit

The limit is the size of the largest crowd that passes all five of these tests at once.

- **Area.** No room holds more whole people than its use allows. A corridor holds nobody.
- **Doors.** A door carries one person for each so much width (5 mm), in either direction. One that's
  locked, unexplored or too narrow (under 750 mm) isn't usable. It carries nobody, and isn't a route.
- **Passing through.** A route may pass through a corridor or a room. Either carries people by its
  shorter side (5 mm each), and every door into it shares that. A room's own people don't count
  against it.
- **Walking.** A room stays empty if its nearest exit is too far (45 m), or if it's too far to an
  exit or a place with two independent routes (18 m), which is its dead end. Both are measured with
  every door open. Routes are independent only if they share no doorway.
- **Losing an exit.** Every set of rooms has to get its people outside, and still do so when any one
  door is lost, indoors or out. A small crowd is excused from the loss: one that's within the
  allowance (60) for each doorway out, and for each room in the set. The rooms that it passes, or
  that lie behind it, add nothing to that.

One set of room limits has to survive every loss. That's stricter than taking the worst loss by
itself, which would let one room's spare exit count for another.

The search for the limit has 500 steps, and those for the door changes share another 500. If they run
out, the page says so, and gives no limit or no door changes. With no limit, the map says that none
was found, and shows every room empty.

### Each room's share

- Rooms that compete get shares in proportion to their loads, as far as the doors allow and the limit
  doesn't fall. Shares are whole people, so a room may keep a place that could safely go to an emptier
  one. A place is moved only if the taker would then be less full, for its load, than the giver was.
- After that, a room that would hold 0 gets one place, if a room with two or more can safely hand it
  over. Of those that can, the fullest for its load gives it. Rooms take their turns, and win ties, in
  the order recorded, and the turns go round until none gets a place. The limit and the other shares
  stay as they are, and aren't evened out again. A room stays closed if one person in it would cost
  two places elsewhere.

### Walks

- A walk goes in straight legs between usable doors, each rounded up to 0.1 m. A leg to or from a
  door with no spot in that space is the space's diagonal.
- A room is cut into 20 by 20 tiles. Each takes its own shortest walk, from its corner that's farthest
  from the first door, and the longest of those is the room's. A dead end is measured likewise, until
  it enters a space with two routes.
- While any usable door on the floor lacks a spot, a walk or a dead end that empties a room adds
  "Placing the doors may shorten this", under Bottleneck or in that room's row.

### The Bottleneck

- Each room that isn't full has one cause in its row. Of those causes, the Bottleneck is the one that
  keeps out most, or the earliest room's in a tie.
- A cause keeps out the empty places in every room behind it, even one whose row has a tighter cause.
  A room that's emptied by a walk, a dead end or having no way out counts only toward that. A room
  that a cause doesn't hold down, thanks to its own allowance, isn't behind it.
- "The rest" is mentioned only if some empty places aren't counted.

### The two cautions

Neither caution changes the limit.

- **Distant exits.** Only a room's nearest exit has to be within the walking limit, and distant ones
  count too. Its near exits are the usable doors to the outside that are within that limit of its
  middle. It gets this caution if it may hold more than those doors carry between them.
- **Doors close together.** A room's ways out are its usable doors that reach the outside without
  coming back through it. It gets this caution if it may hold more than the allowance, and has two or
  more, all placed in it, with every pair less than half its diagonal apart. Both lengths are rounded
  as legs are, before halving.

### Door changes and trials

- The page tries unlocking a door, widening one by up to 900 mm, and adding one exit of 900 mm. It
  goes wider only if the code needs that for a door to count. On a floor that has all of its 26 doors,
  it tries no new exit, and says so.
- In a space with a placed door, even a locked one, the new exit is tried in the middle of each wall,
  rounded down to 0.01 m, and keeps that spot. Of walls that tie, it takes the one whose middle is
  farthest from its nearest placed door, with no rounding, and then top, right, bottom, left.
- **Try it** starts a trial, and further tries add to it. The limit is then headed "Limit if
  changed", the changes are listed with the limit as found, and the tried doors are marked.
- **It's been done** records them all, as one step for Undo. **Put it back** or Undo drops them all,
  and Redo doesn't bring them back. Any other change drops them too, from any tab, even an answer or
  a new name for the floor.
- The interview and the dialogs work on the floor as found, so a tried exit can't be corrected. So do
  the door notices, since one that's posted would pass a tried change off as done. During a trial a
  line above them says so, on screen only, and the trial is kept.

### Recording a floor

- A floor has at most 12 spaces and 26 doors, since every group of spaces is tried.
- A space's sides, a spot's distance, the areas and the two widths per person take two decimals, the
  walking limits take one, and the rest are whole numbers. Anything finer is refused, with a sentence
  that says what's allowed.
- If a door may be one that's already recorded, the page asks, whether the door was followed or
  corrected on the map. That includes a second exit from one space. Until it's answered, the door is
  unexplored. Double doors are one doorway.

### Spots and plans

- A door may have a spot in each space that it touches: a wall, and the distance along it to the
  door's middle. The top and bottom walls run along the length and are measured from the left, and
  the other two from the top.
- The interview asks for a door's spot once it's measured, and for the one on its far side once it's
  known to be a new doorway. Either can be skipped. The door's dialog gives, moves or clears them.
- A spot is forgotten when its door no longer touches that space. So is one that a resize leaves
  beyond its wall, and then the page names the doors.
- Two sightings of one doorway keep the spots of both. If both have one in the same space, that of
  the door which was recorded first stays, whichever letter is kept.
- The interview and the door's dialog show the space's plan, and the report has the plan of each space
  with a placed door. Every plan crosses out a door that isn't usable, and gives the doors table's
  reason. In a door's dialog, that follows the form before it's saved.

### Files and the code

- A file brings its own code, and a new floor or an example keeps the one that's open. Floors that
  were saved with one decimal, or with no spots, open too. A file over 100,000 bytes is refused.
- The page asks before it replaces a floor that isn't an example, and before it opens a file whose
  code differs from the open one. It then gives each figure that differs, with both values. If another
  tab changes the code meanwhile, the file is weighed against that one, and it may ask again.
- While the code isn't the sample, "The code differs from the sample" is shown with the limit, in
  print too, and above the notices, but not on their sheets.

### Door notices

- Each room whose area has room for anyone gets a door notice, in the order recorded. It has the
  floor's name and the room's, what the room may hold, its ways out in letter order, and the warning
  that the code is made up. A room that may hold 0 reads "Not to be occupied", and lists no doors.
- Under its ways out, a notice has a line such as "Further on: doors B and H". That gives, in letter
  order, every other door on any route of usable doors from the room to the outside that enters no
  space twice. It's left out if there's none.
- The notices are shown in place of the report, and follow the floor and the code. Showing them saves
  nothing, and is no step for Undo.
- There are no notices while the interview has a question, when no limit was found, or when no room
  would get one. The report then comes back, and stays until they're asked for again. A door that
  was left unexplored doesn't hold them up.

### Printing and phones

- Printing the report resets the map to the whole floor, at the limit, with no door lost. The floor's
  name heads the first sheet. No row is split across sheets, and no figure is parted from its unit.
- While the notices are shown, printing gives only them, from any button or the browser's menu, one
  to an A4 sheet, in black on white. A long list of doors gets smaller type.
- On a phone the map opens large enough to read, and is dragged to see the rest.

## Known limits

**It takes the floor on trust.**

- A space that's entered twice, even under the same name, can make one doorway count as two routes.
  So can a wrong answer about a doorway, or a file.
- It doesn't check that spaces fit together, and can't know which have an outside wall. A door can
  lie on another, even one that the page advises, or be wider than its wall.

**It can count a poor way out, with no caution.**

- A spare exit counts however far away it is, since no walk is measured again after a loss. The
  caution about distant exits judges each room alone, with every door open. It doesn't notice the
  loss of a near exit, rooms that share one, or a narrow way to one.
- Two exits side by side in a corridor get no caution, and end its dead end.
- A corridor counts as a route however narrow it is.

**Its answers can leave something out.**

- The Bottleneck can miss what sets the limit, since a cause that's in no row is never shown. If two
  rooms each have one door into a corridor that they just fill, it names a door, though a second one
  would let in nobody more. Nor is its figure what mending it would gain, since another cause may be
  as tight, or nearly.
- A door change can close a room or lower its posted figure, without saying so.
- The notices carry no cautions.
- Even at the limit, the drill can leave people behind in a room that holds more than the allowance.
- A rare floor uses up the search's steps, and gets no door changes, or no limit and no notices.

**The page has some rough edges.**

- Undo can't bring a replaced floor back after a change in another tab, or 200 more steps, though the
  question says that it can until the page is closed.
- A name that reads right to left reorders its plan's caption, so the sides seem swapped. The map cuts
  short a name that would fit, if it isn't in Latin letters.
- A file can bring a longer name than can be typed, which may run a notice on to a second sheet.
- Stet's pages are experimental, and this one has been tried only in Chromium.

## What's proved

Stet's prover has shown that these hold for every floor and code. Those about the limit and the door
changes hold whenever the page gives an answer. The proofs end at the figures, and say nothing of how
they're worded or drawn.

They take the floor as it's recorded, and a crowd is "safe" if it passes the five tests under
[The limit](#the-limit). So the known limits apply to them too, and a route that's counted below may
be of any length, unless it's to the nearest exit.

**The limit.** [safety.stet](site/src/rules/safety.stet) defines a safe crowd, and
[guarantees.stet](site/src/rules/guarantees.stet) has the brief's rules.

- The rooms' limits are safe together, and no safe crowd is larger than the headcount limit.
- No room is closed while one with two or more could safely hand it a place.
- Widening a door never lowers the headcount limit. Nor does unlocking one, or placing one where it
  had no spot. A room's own share can still fall.
- Nor does following an unexplored door to the outside, or to a space that's already recorded, if
  it's a doorway of its own. If it turns out to be one that's already recorded, the worse of the two
  sightings is kept, and the limit can fall. Following it to a new space isn't covered.
- A locked or unexplored door carries nobody, and neither its width nor where it leads changes the
  limit. Nobody is allowed into a part of the floor with no usable door out.
- Rooms whose only ways out are into one corridor, or one other room, hold no more between them than
  it carries.
- Spaces whose routes all pass through one doorway never count as having two, and hold no more than
  the allowance between them.
- Whichever door is lost, those that are left are wide enough, all the way to the outside, for the
  rooms that each hold more than the allowance. That leaves out the people in the other rooms.

**What was entered** ([fidelity.stet](site/src/rules/fidelity.stet),
[routes.stet](site/src/rules/routes.stet)).

- The allowance and both walking limits are the code's. A usable door joins the places that it was
  recorded between. Loads, and what each door and space carries, are as many whole people as the
  code's figures allow.
- A door is taken to be usable just when it's unlocked, explored and wide enough. Which reason is
  given for one that isn't is only tested.
- A space's number of routes is the fewest doorways out of any set of spaces that it's in, and every
  set is considered.

**The walks** ([walks.stet](site/src/rules/walks.stet),
[real_walks.stet](site/src/rules/real_walks.stet)).

- From any point in a room, there's a route in straight legs that's no longer than the walk that's
  reported, wherever the unplaced doors really are. The same goes for a dead end.
- A leg to or from a door with no spot is the space's diagonal, rounded up to 0.1 m. Each tile takes
  its shortest walk, and the room's is the longest of those. That the tiles and the other legs are no
  larger than the rules say is only tested.

**Getting out** ([routing.stet](site/src/rules/routing.stet)).

- A safe crowd can be sent outside, in whole people, with no door or space over its capacity.
  With every door open nobody is left behind, and whichever door is lost, at most the allowance are.
- Neither that routing nor the one on the map sends more people through a space than its shorter side
  carries, whatever its use.

**The bottleneck** ([causes.stet](site/src/rules/causes.stet),
[bottlenecks.stet](site/src/rules/bottlenecks.stet)).

- Each room that isn't full is put down to a cause that does apply to it. If that's too few or too
  narrow ways out, the rooms behind them are as full as they allow, and the doors and spaces that are
  named are exactly those ways.
- A cause is said to keep out the empty places in the rooms that are counted as behind it, and any
  safe crowd leaves at least that many empty there. They include all the rooms that fill it, and have
  no place for one more person between them. A room that's too far from an exit counts toward no door
  or width. That a closed room is counted just when it has no way round is only tested.
- The cause with the largest figure is shown as the bottleneck. It isn't proved to be what sets the
  headcount limit, and the known limits say what it can miss.

**The cautions** ([distant_exits.stet](site/src/rules/distant_exits.stet),
[close_doors.stet](site/src/rules/close_doors.stet)).

- A room gets one about distant exits just when it may hold more than its near exits carry, and it
  has those two figures. That they're measured from the room's very middle is only tested.
- It gets one about close doors just when the rule above says so, and the figure is the longest leg
  between two of its ways out.

**The door notices** ([notices.stet](site/src/rules/notices.stet),
[ways_out.stet](site/src/rules/ways_out.stet)).

- There's one for each space whose area has room for anyone, in the order recorded, with what it may
  hold. The figures add up to the headcount limit.
- Each way out on one is usable, and begins a route of usable doors that reaches the outside without
  coming back through that room.
- A room that may hold 0 lists no doors. Any other lists just its ways out, in letter order.
- Its doors further on are just the others on its routes to the outside, in letter order. A route has
  only usable doors, and enters no space twice, so it never comes back through the room.

**The door changes** ([advice.stet](site/src/rules/advice.stet)).

- Each raises the limit, to just the figure that "Try it" then gives.
- Of all the unlockings, widenings and new exits that are described above, none does better than the
  first. If none is listed, none of those raises the limit. A bigger change still might, and so might
  an exit that isn't in the middle of its wall.
- A new exit is in the middle of a wall just when its space has a placed door, and keeps that spot.

**One doorway** ([survey.stet](site/src/rules/survey.stet)).

- No correction or removal puts a second door between two spaces, or gives a space a second exit.
  Only an answer to "Is it one that you've already recorded?" can, or a door change that adds an
  exit. A door that's said to be the same is kept once, at the narrower width, and locked if either
  sighting was.

**Spots** ([floor.stet](site/src/rules/floor.stet), [interview.stet](site/src/rules/interview.stet)).

- Every spot is within a wall of a space that its door touches, and a file that says otherwise is
  refused. A resize forgets just those that are then beyond their walls, and pointing a door
  elsewhere on the map forgets just its far one.
- A doorway that's seen twice keeps the spots of both sightings, and the earlier one's if they clash.

**A file's code** ([starting_over.stet](site/src/starting_over.stet)). The check that's made before
a survey is replaced passes a different code only after a yes. That opening a file heeds it, and what
the question says, are only tested.

**The search** for the limit ends within its 500 steps, and so do those for the door changes. That
doesn't say how long a step takes, or that an answer is found.

## What's checked on every call

The map's drill and the doors table come from a flow calculation that isn't proved. Each answer is
checked, and the page panics if it fails. One that passes is proved to keep every capacity, and to
leave as few behind as any routing could.

## What's only tested

Tests check these on chosen and generated cases, and nothing proves them.

- The search settles, and soon. Generated floors of the largest size take ten steps at most, under
  generated codes, and nearly all take one. Timed by hand in Chromium, the largest floors take about
  0.4 s after each change, or 0.7 s with every door placed, since each wall is then tried. A floor that
  was bred to be hard (`hard_floors.tests`) can use up the steps, in a few seconds.
- A space's number of routes is also how many can be walked with no doorway used twice.
- The rooms that hold more than the allowance can really be routed outside after any loss.
- Walks are exactly those of a slow model, and go from corner to corner on a floor with no spots.
- The interview otherwise records what was answered, and removing a space keeps the spots in the
  others.
- The limit is shared among rooms as the rules say, and the right room gives a closed one its place.
- The page picks the right cause for a room's row when several apply, the right order for the second
  and third door changes, and the right wall in a tie. It widens a door no more than it takes.
- Removing a locked or unexplored door changes nothing.
- A tried change is never saved or shown as found, on a notice or elsewhere. The compiler checks only
  that "Try it" itself stores nothing.
- The notices are there just when the rules say. A room that may hold anyone has a door on its notice,
  no door is listed twice, and locking every door that's on no notice leaves the limit as it was.
- The page words and draws its answers rightly, including those of the walk-through above, and reads a
  typed figure rightly. Saving, files and Undo work, even for what an earlier version saved.
- The printed report has all that it should, and fits the width of A4. Where its sheets break has no
  test, and was checked by hand in PDFs from Chromium.
- Each notice takes one A4 sheet, with up to 26 doors and the longest names that can be typed.
  `test/sheets.mjs` counts the sheets in PDFs from Chromium.

## Finding your way in the source

The rules are in `site/src/rules`, which has no vars or views. Start with `findings.stet`, whose
`Findings.of` gives the limit, the shares and the bottlenecks that the page shows.

- `floor.stet` is what the inspector records, and `network.stet` turns that into whole people and
  distances. `safety.stet` says what a safe crowd is.
- `headcount.stet` turns a network into caps on groups of spaces, and `sharing.stet` fills them by
  branch and cut. An unproved simplex method gives it hints, which `ceiling.stet` and `cuts.stet` turn
  into proved bounds. `closed_rooms.stet` then hands places to closed rooms.
- `bottlenecks.stet` finds what keeps each room from being full, and `advice.stet` tries the door
  changes.
- `ways_out.stet` finds a room's ways out and the doors beyond them. `notices.stet` posts those, and
  `distant_exits.stet` and `close_doors.stet` are the two cautions.
- A spec function, or a slow model in a test, is kept apart from the code that it checks, however
  alike they look. A file whose name ends in `_lemmas` has only the steps of another file's proofs.

The rest of `site/src` is the page.

- `inspection.stet` holds the survey and the trial, and `starting_over.stet` asks before a survey is
  replaced. `code_figures.stet` lists the code's figures, and `figures.stet` reads what's typed.
- `walk` is the interview, `map` is the diagram and its drill, `plans` draws each space, `report` is
  the findings, and `notices` shows and prints the door notices.
- The page tests share their steps in `steps.tests`, and all tests share their floors in
  `rules/helpers.tests`.

The page uses Stet's look, tables, zooming, undo, dialogs, menus, tabs, toasts, tooltips, icons and
file button. It leaves out extra/panes, since the question's column needs no resizing and stacks on
a phone, and widgets/shortcuts, since it has no keys of its own. A plan isn't zoomable, since its
letters are always drawn at full size.
