# Enough Ways Out

A fire inspector's walk-through, as a web page with no server. Stand in a hall, give its size and
its use, and follow each door until you're outside. The page draws the escape routes as you go, and
reports a headcount limit, the bottleneck, and the door changes that would help most.

    stet run --watch    # serves it at http://127.0.0.1:8080
    stet release        # writes the site to site/dist

It opens on an example. **Start a walk-through** begins your own. Pick a room or a door on the map
to correct it, **Lose a door** to watch the crowd find another way, and edit the figures under
**Sample code**. The floor is kept in the browser, and can be saved to a file or printed.

The sample code is made up, and the page is no substitute for a real code or a risk assessment.
It's written in Stet, whose pages are experimental, and has been tried only in Chromium.

## The rules

The limit is the size of the largest crowd that passes all of these tests at once. The figures in
brackets are the sample code's.

- **Area.** No room holds more whole people than its use allows. A corridor holds nobody.
- **Doors.** A door carries one person for each so much width (5 mm). One that's locked, unexplored
  or too narrow (under 750 mm) carries nobody, and isn't a route.
- **Corridors.** A corridor carries people by its shorter side (5 mm each), and every door onto it
  shares that.
- **Walking.** A room stays empty if its nearest exit is too far (45 m), or if it's too far to an
  exit or a place with two independent routes (18 m). Routes are independent only if they share no
  doorway.
- **Losing an exit.** Every group of spaces has to get its people out, and still do so when any one
  door is lost, indoors or out. A small crowd is excused from the loss: one that's within the
  allowance (60) for each doorway out, and for each room.

The brief leaves some things open, and they were decided like this.

- One set of room limits has to survive every loss. That's stricter than taking the worst loss by
  itself, which would let one room's spare exit count for another. Rooms that compete get shares in
  proportion to their loads, unless an uneven split holds more.
- The page doesn't ask where a door is in its wall, so each space on a route is crossed from corner
  to corner. The walk is to the nearest exit with every door open, and isn't measured again after a
  loss. Doors work in both directions, and a route may pass through another room.
- The door changes that it tries are unlocking a door, widening one by up to 900 mm, and adding one
  exit of 900 mm. It goes wider only if the code needs that for a door to count. It can't know
  which spaces have an outside wall.
- A floor has at most 12 spaces and 26 doors, since every group of spaces is tried.

## What's proved

[safety.stet](site/src/rules/safety.stet) defines a safe crowd, and
[guarantees.stet](site/src/rules/guarantees.stet) has the brief's rules. For every floor and code:

- The rooms' limits are safe together, and no safe crowd is larger than the headcount limit.
- Widening a door never lowers the limit. Nor does unlocking or exploring one.
- A locked or unexplored door carries nobody, and neither its width nor where it leads changes the
  limit. Nobody is allowed into a part of the floor with no usable door out.
- Rooms whose only ways out are into one corridor hold no more between them than it carries.
- Spaces whose routes all pass through one doorway never count as having two, and hold no more than
  the allowance between them.
- A room that holds more than the allowance can lose any one door, and its other doors still carry
  everyone in it.
- Loads and capacities are whole people, rounded down.

The proofs are about the calculations that finish. That the search finishes, and how soon, is only
tested. The largest floors take about half a second after each change.

## What's only tested

- That a safe crowd can really be routed to the outside. The definition compares each group's people
  with its ways out, so generated floors are checked against a separate flow calculation, which is
  also what the map shows.
- That the interview records what was answered, and records a doorway once when it's told that it
  has been seen from both sides. The page has to take the inspector's word for that.
- That each of the code's figures reaches the rule that uses it, and that a group's number is read as
  the right spaces. The definition and the calculation share both.
- The length of a space's diagonal, and the walks and the numbers of routes that are shown.
- The bottleneck, the door changes, and how the limit is shared among rooms.
- That removing a locked or unexplored door changes nothing.
- All that's drawn, and saving, files and Undo. The printed layout has no test.

## The code

- `site/src/rules` has no vars or views. `headcount.stet` turns a floor into caps on groups of
  spaces, and `sharing.stet` fills them by branch and bound. An unproved simplex method gives it
  hints, which `ceiling.stet` turns into proved bounds.
- `site/src/walk` is the interview, `map` is the diagram and its drill, and `report` is the findings.
  `inspection.stet` holds the state.

It uses Stet's look, tables, zooming, undo, dialogs, menus, tabs, toasts, tooltips, icons and file
button. It leaves out extra/panes, since the question's column needs no resizing and stacks on a
phone, and widgets/shortcuts, since it has no keys of its own.
