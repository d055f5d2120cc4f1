# Enough Ways Out

A fire inspector's walk-through, as a web page with no server. Stand in a hall, give its size and
its use, and follow each door until you're outside. The page draws the escape routes as you go, and
reports a headcount limit, the bottleneck, and the door changes that would help most.

    stet run --watch    # serves it at http://127.0.0.1:8080
    stet release        # writes the site to site/dist

It opens on an example. **Start a walk-through** begins your own. Pick a room or a door on the map
to correct or place it, **Lose a door** to watch the crowd find another way, and edit the figures under
**Sample code**. The floor is kept in the browser, and can be saved to a file or printed.
**Door notices** gives a sheet to post at each room's door.

The sample code is made up, and the page is no substitute for a real code or a risk assessment.
It's written in Stet, whose pages are experimental, and has been tried only in Chromium.

## The rules

The limit is the size of the largest crowd that passes all of these tests at once. The figures in
brackets are the sample code's.

- **Area.** No room holds more whole people than its use allows. A corridor holds nobody.
- **Doors.** A door carries one person for each so much width (5 mm). One that's locked, unexplored
  or too narrow (under 750 mm) carries nobody, and isn't a route.
- **Passing through.** A corridor or a room carries people by its shorter side (5 mm each), and every
  door into it shares that. A room's own people don't count against it.
- **Walking.** A room stays empty if its nearest exit is too far (45 m), or if it's too far to an
  exit or a place with two independent routes (18 m). Routes are independent only if they share no
  doorway.
- **Losing an exit.** Every set of rooms has to get its people outside, and still do so when any one
  door is lost, indoors or out. A small crowd is excused from the loss: one that's within the
  allowance (60) for each doorway out, and for each room in the set. The rooms that it passes, or
  that lie behind it, add nothing to that.

The brief leaves some things open, and they were decided like this.

- One set of room limits has to survive every loss. That's stricter than taking the worst loss by
  itself, which would let one room's spare exit count for another. Rooms that compete get shares in
  proportion to their loads, as far as the doors allow and the limit doesn't fall. Shares are whole
  people, so a room may keep a place that could safely go to an emptier one. A place is moved only
  if the taker would then be less full, for its load, than the giver was.
- After that, a room that would hold 0 gets one place, if a room with two or more can safely hand it
  over. Of those that can, the fullest for its load gives it. Rooms take their turns, and win ties, in
  the order recorded, and the turns go round until none gets a place. The limit and the other shares
  stay as they are, and aren't evened out again. A room stays closed if one person in it would cost
  two places elsewhere.
- A door may have a spot in each space that it touches: a wall, and the distance along it to the
  door's middle. The top and bottom walls run along the length and are measured from the left, and
  the other two from the top. The page doesn't check that spaces fit together.
- The interview asks for a door's spot once it's measured, and for the one on its far side once it's
  known to be a new doorway. Either can be skipped. The door's dialog gives, moves or clears them.
  Both show the space's plan, and the report has the plan of each space with a placed door.
- Every plan crosses out a door that isn't usable, and gives the doors table's reason. In a door's
  dialog, that follows the form before it's saved.
- A spot is forgotten when its door no longer touches that space, or when a resize leaves it beyond
  its wall, and then the page names the doors. Two sightings of one doorway keep the spots of both.
  If both have one in the same space, that of the door which was recorded first stays, whichever
  letter is kept.
- A walk goes in straight legs between usable doors, each rounded up to 0.1 m. A leg to or from a
  door with no spot in that space is the space's diagonal. A room is cut into 20 by 20 tiles, each
  takes its own shortest walk, from its corner that's farthest from the first door, and the longest
  of those is the room's. A dead end is measured likewise, until it enters a space with two routes.
- The walk is to the nearest exit with every door open, and isn't measured again after a loss. Doors
  work in both directions, and a route may pass through another room.
- While any usable door on the floor lacks a spot, a walk or a dead end that empties a room adds
  "Placing the doors may shorten this", under Bottleneck or in that room's row.
- Only a room's nearest exit has to be within the walking limit, and distant ones count too. Its
  near exits are the usable doors to the outside that are within that limit of its middle. If it may
  hold more than those doors carry between them, the report gives a caution. That judges each room
  alone, with every door open. It doesn't notice rooms that share a near exit, or a narrow way to
  one.
- A room's ways out are its usable doors that reach the outside without coming back through it. It
  gets a caution if it may hold more than the allowance, and has two or more, all placed in it, with
  every pair less than half its diagonal apart. Both lengths are rounded as legs are, before halving.
  Neither caution changes the limit.
- Each room that isn't full has one cause in its row. Of those causes, the Bottleneck is the one that
  keeps out most, or the earliest room's in a tie. It counts the empty places in every room behind it,
  even one whose row has a tighter cause. A room that's emptied by a walk, a dead end or having no way
  out counts only toward that. A room that a cause doesn't hold down, thanks to its own allowance,
  isn't behind it. "The rest" is mentioned only if some empty places aren't counted.
- That rule can still miss what sets the limit. A cause that's in no row is never shown: if two rooms
  each have one door into a corridor that they just fill, it names a door, though a second one would
  let in nobody more. Nor is the figure what mending it would gain, since another cause may be as
  tight, or nearly.
- The door changes that it tries are unlocking a door, widening one by up to 900 mm, and adding one
  exit of 900 mm. It goes wider only if the code needs that for a door to count. It can't know
  which spaces have an outside wall. On a floor that has all of its 26 doors, it tries no new exit,
  and says so.
- In a space with a placed door, even a locked one, the new exit is tried in the middle of each wall,
  rounded down to 0.01 m, and keeps that spot. Of walls that tie, it takes the one whose middle is
  farthest from its nearest placed door, with no rounding, and then top, right, bottom, left.
- **Try it** starts a trial, and further tries add to it. The limit is then headed "Limit if
  changed", a notice lists the changes and gives the limit as found, and the tried doors are marked.
  **Put it back** or Undo drops them all, and Redo doesn't bring them back. **It's been done**
  records them all, as one step for Undo. Nothing else saves them.
- The interview and the dialogs work on the floor as found, so a tried exit can't be corrected. Any
  other change drops the trial, from any tab. That includes an answer, or a new name for the floor.
- A space's sides, a spot's distance, the areas and the two widths per person take two decimals, the
  walking limits take one, and the rest are whole numbers. Anything finer is refused, with a sentence
  that says what's allowed. Floors that were saved with one decimal, or with no spots, still open.
- A floor has at most 12 spaces and 26 doors, since every group of spaces is tried.
- If a door may be one that's already recorded, the page asks, whether the door was followed or
  corrected on the map. That includes a second exit from one space. Until it's answered, the door is
  unexplored. Double doors are one doorway.
- A room that's entered twice, and a file, are taken on trust. Either can make one doorway count as
  two routes.
- The search for the limit has 500 steps, and those for the door changes share another 500. If they
  run out, the page says so, and gives no limit or no door changes. With no limit, the map says that
  none was found, and shows every room empty.
- A file brings its own code, and a new floor or an example keeps the one that's open. The page asks
  before it replaces a floor that isn't an example, and before it opens a file whose code differs
  from the open one. It then gives each figure that differs, with both values. If another tab changes
  the code meanwhile, the file is weighed against that one, and it may ask again.
- While the code isn't the sample, "The code differs from the sample" is shown with the limit, in
  print too, and above the notices, but not on their sheets.
- On a phone the map opens large enough to read, and is dragged to see the rest.
- Printing resets the map to the whole floor, at the limit, with no door lost. The floor's name heads
  the first sheet. No row is split across sheets, and no figure is parted from its unit.
- Each room whose area has room for anyone gets a door notice, in the order recorded. It has the
  floor's name and the room's, what the room may hold, its ways out in letter order, and the warning
  that the code is made up. A room that may hold 0 reads "Not to be occupied", and lists no doors.
- Under its ways out, a notice has a line such as "Further on: doors B and H". That gives, in letter
  order, every other door on any route of usable doors from the room to the outside that enters no
  space twice. It's left out if there's none.
- The notices are shown in place of the report, and follow the floor and the code. Printing then
  gives only them, from any button or the browser's menu, one to an A4 sheet, in black on white. A
  long list of doors gets smaller type. Showing them saves nothing, and is no step for Undo.
- There are no notices while the interview has a question, when no limit was found, or when no room
  would get one. The report then comes back, and stays until they're asked for again. A door that
  was left unexplored doesn't hold them up.
- The notices are always of the floor as found, since one that's posted would pass a tried change
  off as done. During a trial a line above them says so, on screen only, and the trial is kept.

These must always hold.

- A change that was only tried is never saved, or shown as found.
- No space lets more people pass through than its width carries, whatever its use.
- No walk is shorter than the real one in straight legs, from anywhere in the room, wherever its
  unplaced doors are.
- Placing a door that had no spot never lowers the limit.
- A floor with no spots, however old its file, gets the limit and the walks that it did before there
  were spots. Its shares are the same too, but for a place that's handed to a closed room.
- The notices' figures add up to the floor's headcount limit.
- Every door on a notice is usable, and reaches the outside without coming back through that room.
- A room that may hold anyone has every door of its routes to the outside on its notice.
- No room is closed while one with two or more could safely hand it a place.
- A file never changes the code unless the inspector agrees to it.

## What's proved

These hold for every floor and code. Those about the limit and the door changes hold whenever the
page gives an answer. The proofs end at the figures, and say nothing of how they're worded or drawn.

They take the floor as it's recorded, so a space that's entered twice, a wrong answer about a doorway,
or a file can still make one doorway count as two. A crowd is "safe" if it passes the five tests under
The rules. Those limit the walk only to the nearest exit, with every door open, so any other route
that's counted below may be of any length.

**The limit.** [safety.stet](site/src/rules/safety.stet) defines a safe crowd, and
[guarantees.stet](site/src/rules/guarantees.stet) has the brief's rules.

- The rooms' limits are safe together, and no safe crowd is larger than the headcount limit.
- No room is closed while one with two or more could safely hand it a place.
- Widening a door never lowers the headcount limit. Nor does unlocking one, or placing one where it
  had no spot. A room's own share can still fall.
- Nor does following an unexplored door to the outside, or to a space that's already recorded, if
  it's a doorway of its own. If it turns out to be one that's already recorded, the worse of the two
  sightings is kept, and the limit can fall. Following it to a new space isn't covered.
- A locked or unexplored door carries nobody, and neither its width nor where it leads changes the
  limit. Nobody is allowed into a part of the floor with no usable door out.
- Rooms whose only ways out are into one corridor, or one other room, hold no more between them than
  it carries.
- Spaces whose routes all pass through one doorway never count as having two, and hold no more than
  the allowance between them.
- Whichever door is lost, those that are left are wide enough, all the way to the outside, for the
  rooms that each hold more than the allowance. That leaves out the people in the other rooms.

**What was entered** ([fidelity.stet](site/src/rules/fidelity.stet),
[routes.stet](site/src/rules/routes.stet)).

- The allowance and both walking limits are the code's. A usable door joins the places that it was
  recorded between. Loads, and what each door and space carries, are as many whole people as the
  code's figures allow.
- A space's number of routes is the fewest doorways out of any set of spaces that it's in, and every
  set is considered.

**The walks** ([walks.stet](site/src/rules/walks.stet),
[real_walks.stet](site/src/rules/real_walks.stet)).

- From any point in a room, there's a route in straight legs that's no longer than the walk that's
  reported, wherever the unplaced doors really are. The same goes for a dead end.
- A leg to or from a door with no spot is the space's diagonal, rounded up to 0.1 m. Each tile takes
  its shortest walk, and the room's is the longest of those. That the tiles and the other legs are no
  larger than the rules say is only tested.

**Getting out** ([routing.stet](site/src/rules/routing.stet)).

- A safe crowd can be sent outside, in whole people, with no door or space over its capacity.
  With every door open nobody is left behind, and whichever door is lost, at most the allowance are.
- Neither that routing nor the one on the map sends more people through a space than its shorter side
  carries, whatever its use.

**The bottleneck** ([causes.stet](site/src/rules/causes.stet)).

- Each room that isn't full is put down to a cause that does apply to it. If that's too few or too
  narrow ways out, the rooms behind them are as full as they allow, and the doors and spaces that are
  named are exactly those ways.
- A cause is said to keep out the empty places in the rooms that are counted as behind it, and any
  safe crowd leaves at least that many empty there. They include all the rooms that fill it, and have
  no place for one more person between them. A room that's too far from an exit counts toward no door
  or width. That a closed room is counted just when it has no way round is only tested.
- The cause with the largest figure is shown as the bottleneck. It isn't proved to be what sets the
  headcount limit, and The rules say what it can miss.

**The cautions** ([distant_exits.stet](site/src/rules/distant_exits.stet),
[close_doors.stet](site/src/rules/close_doors.stet)).

- A room gets one about distant exits just when it may hold more than its near exits carry, and it
  has those two figures. That they're measured from the room's very middle is only tested.
- It gets one about close doors just when the rule above says so, and the figure is the longest leg
  between two of its ways out.

**The door notices** ([notices.stet](site/src/rules/notices.stet),
[ways_out.stet](site/src/rules/ways_out.stet)).

- There's one for each space whose area has room for anyone, in the order recorded, with what it may
  hold. The figures add up to the headcount limit.
- Each way out on one is usable, and begins a route of usable doors that reaches the outside without
  coming back through that room.
- A room that may hold 0 lists no doors. Any other lists just its ways out, as the caution has them,
  in letter order.
- Its doors further on are just the others on its routes to the outside, in letter order. A route has
  only usable doors, and enters no space twice, so it never comes back through the room.

**The door changes** ([advice.stet](site/src/rules/advice.stet)).

- Each raises the limit, to just the figure that "Try it" then gives.
- Of all the unlockings, widenings and new exits that are described above, none does better than the
  first. If none is listed, none of those raises the limit. A bigger change still might, and so might
  an exit that isn't in the middle of its wall.
- A new exit is in the middle of a wall just when its space has a placed door, and keeps that spot.

**One doorway** ([survey.stet](site/src/rules/survey.stet)).

- No correction or removal puts a second door between two spaces, or gives a space a second exit.
  Only an answer to "Is it one that you've already recorded?" can, or a door change that adds an
  exit. A door that's said to be the same is kept once, at the narrower width, and locked if either
  sighting was.

**Spots** ([floor.stet](site/src/rules/floor.stet), [interview.stet](site/src/rules/interview.stet)).

- Every spot is within a wall of a space that its door touches, and a file that says otherwise is
  refused. A resize forgets just those that are then beyond their walls, and pointing a door
  elsewhere on the map forgets just its far one.
- A doorway that's seen twice keeps the spots of both sightings, and the earlier one's if they clash.

**A file's code** ([starting_over.stet](site/src/starting_over.stet)). The check that's made before
a survey is replaced passes a different code only after a yes. That opening a file heeds it, and what
the question says, are only tested.

**The search** for the limit ends within its 500 steps, and so do those for the door changes. That
doesn't say how long a step takes, or that an answer is found.

## What's checked on every call

The map's drill and the doors table come from a flow calculation that isn't proved. Each answer is
checked, and the page panics if it fails. One that passes is proved to keep every capacity, and to
leave as few behind as any routing could.

## What's only tested

- That the search settles, and how soon. Generated floors of the largest size take ten steps at
  most, under generated codes, and nearly all take one. Timed by hand in Chromium, the largest
  floors take about 0.4 s after each change, or 0.7 s with every door placed, since each wall is
  then tried. A floor that was bred to be hard (`hard_floors.tests`) can use up the steps, in a few
  seconds.
- That a space's number of routes is also how many can be walked with no doorway used twice.
- That the rooms which hold more than the allowance can really be routed outside after any loss.
- That walks are exactly those of a slow model, and that a floor with no spots gets the walks that it
  used to, from corner to corner.
- That the interview otherwise records what was answered, and that removing a space keeps the spots
  in the others.
- How the limit is shared among rooms, which one gives a closed room its place, which cause a room's
  row has when several apply, the order of the second and third door changes, which wall wins a tie,
  and that a door is widened no more than it takes.
- That removing a locked or unexplored door changes nothing.
- That a tried change is never saved or shown as found, on a notice or elsewhere. The compiler checks
  only that "Try it" itself stores nothing.
- When there are notices, that a room which may hold anyone has a door on its notice, and that no
  door is listed twice. That locking every door that's on no notice leaves the limit as it was.
- All that's worded and drawn, how a typed figure is read, and saving, files and Undo. That includes
  opening what an earlier version saved.
- The printed report: what's on it, and that it fits the width of A4. Where the sheets break has no
  test, and was checked by hand in PDFs from Chromium.
- That each notice takes one A4 sheet, with up to 26 doors and the longest names that can be typed.
  `test/sheets.mjs` counts the sheets in PDFs from Chromium. A file can bring longer names, which may
  run on to another sheet.

## The code

- `site/src/rules` has no vars or views. `headcount.stet` turns a floor into caps on groups of
  spaces, and `sharing.stet` fills them by branch and cut. An unproved simplex method gives it
  hints, which `ceiling.stet` and `cuts.stet` turn into proved bounds. `closed_rooms.stet` then hands
  places to closed rooms.
- `site/src/walk` is the interview, `map` is the diagram and its drill, `plans` draws each space,
  `report` is the findings, and `notices` shows and prints the door notices. `inspection.stet` holds
  the survey and the trial, and `figures.stet` reads what's typed.

It uses Stet's look, tables, zooming, undo, dialogs, menus, tabs, toasts, tooltips, icons and file
button. It leaves out extra/panes, since the question's column needs no resizing and stacks on a
phone, and widgets/shortcuts, since it has no keys of its own. A plan isn't zoomable, since its
letters are always drawn at full size.
