# Reviews

## 2027-01-09, at 1d38529

I drove the built page in Chromium, with the mouse and the keyboard. All that's below was seen there.

- About 1,900 random floors, under varied codes, were checked against a separate flow model: loads,
  routes, each door's loss, the notices' sum and doors, and the gain from "Try it". None differed or
  panicked, and each loaded within a second. So did 180 floors of identical rooms, full of ties.
- I also tried odd figures and names, double clicks, two tabs, the browser's Back button, full
  storage, files that were cut short, doubled, invalid or opened twice, and PDFs of the report and
  of notices with the longest names and up to 26 doors.

### Bugs

These use the sample code. None of them makes the headcount limit too high.

1. **The Bottleneck names a door that isn't what limits the floor.**
   - Input: open Chapel Street Studios, and lock door D.
   - Right: "The width of Long corridor", which keeps out 84. The spec asks for what limits the
     headcount. Everyone has to use that corridor, which carries 240, and the limit is 240. With D
     unlocked the limit is still 240, and the page gives just that answer. With D locked and the
     corridor 1.5 m wide, the limit is 276.
   - Seen: "Only one way out, by door E", and "That keeps out 48 people", though a second way out
     lets in nobody more. The corridor is named only in Large studio's row. README.md warns that
     mending a bottleneck may not help, but here there's one that would, and it's passed over.
2. **A small room with a good way out is posted "Not to be occupied".**
   - Input: in The Cellar Club, add a door of 900 mm from Lobby to Office, a workplace of 5 by 4 m,
     with no spots. Press "Door notices".
   - Right: Office holds 1, and Dance floor 41. README.md says "No room keeps a place that could
     safely be handed to an emptier one". All three rooms depend on door B alone, so that's as safe,
     and the limit is still 60. In proportion, their shares are 41.2, 18.0 and 0.8.
   - Seen: Dance floor has 42, Bar has 18, and Office has 0 of its 3 and reads "Not to be occupied".
     So does an office of 3 by 3 m off the village hall's Side passage, while Main hall keeps 315.
   - The ticket's case 1 (315, 23 and 2) also rounds toward the large room, so README.md's sentence
     can't be meant to the letter. It's the closing of a room that hurts.
3. **A replaced floor can be lost, though the page said that Undo would bring it back.**
   - Input: with a floor of your own, press "New floor" and "Replace". Open the page in a second
     tab, answer one question there, and go back to the first.
   - Right: the dialog says "Undo can bring it back until you close the page", and the page is still
     open. Either that's so, or the dialog doesn't promise it.
   - Seen: Undo is disabled, and the floor is gone. It's also gone in one tab, after 200 more steps.
4. **The code editor gives the wrong rule for walks.**
   - Input: Hall has tables, is 16 by 10 m, and has one exit of 900 mm at top 8. Open "Sample code".
   - Right: as in README.md, a space is crossed from corner to corner only for a door with no spot.
   - Seen: "Each space on the way is crossed from corner to corner". That would be 18.9 m, and empty
     the hall. The report beside it has 12.9 m, and lets in 60.

### For the owner to decide

Each follows from README.md, and may be deliberate, but could hurt someone. Rooms are standing
crowds, and doors have no spots unless one is given.

- **The notices leave out doors that their figures depend on.** Lock the village hall's B and H,
  which are on no notice, and the limit falls from 340 to 0. The exit of a store that has room for
  nobody is on none either, even if it's a hall's second route.
- **The notices leave out the cautions.** A hall whose report says that its ways out are 0.0 m apart
  is posted as "Maximum 240 people", and the notices' screen gives no hint of it.
- **A spare exit counts however far away it is, and there may be no caution.** In all three of these
  the page says "There are enough ways out for every room to be full", and gives none.
  - A hall of 12 by 10 m has an exit of 1200 mm, and another at the end of a corridor of 150 m. It
    may hold 240, who walk up to 166 m if the near one is lost.
  - A hall of 20 by 12 m reaches a near exit of 2400 mm by a door of 750 mm, which carries 150. Its
    other two routes are corridors of 150 m. It may hold 480.
  - Two halls of 12 by 10 m share a near exit that carries 240, and each has a corridor of 150 m to
    another. They may hold 480.
- **A door can be put on top of another, or be wider than its wall.** A hall of 30 by 20 m has an exit
  of 900 mm in the middle of each wall. The best change is a new exit "in the middle of the top
  wall", exactly where door A is. Tried, it's a fifth independent route, and 540 becomes 720. Two
  exits of 6000 mm at one spot in a wall of 3 m are taken too, with only the caution about close doors.
- **A space that's entered twice makes one doorway two routes, with no warning.** A hall of 12 by 10 m
  has two doors into a lobby of 3 by 2 m with one exit, all of 1200 mm. It may hold 0. With the lobby
  entered as "Somewhere new" both times, it may hold 240, even if the lobby is given the same name.
- **Widening a door can lower another room's figure,** so a notice that's posted may then be too
  high. In Chapel Street Studios, taking D from 700 to 900 mm takes Large studio from 180 to 160.

Two other known gaps did no harm. A floor that uses up the search's steps gets no limit and no
notices, and the page says so. A name of 300 characters, from a file, takes a second sheet.

## 2027-01-09, a second review, at 27be3d9

The code is as it was above, so those four bugs are still open. I drove the built page in Chromium,
and looked where that review didn't.

- It left the largest crowd and the walks to the proofs. I checked about 2,600 random floors, of up
  to 7 spaces and mostly with spots, against a separate exhaustive model: the limit, walks, dead
  ends, both cautions and the best change's gain. None differed.
- About 1,200 floors were each recorded in two orders. The limit was the same, and no room's share
  moved by more than 4.
- About 3,800 random steps went through the interview, the dialogs, the code, trials, Undo and Redo.
  None panicked, and after each the page matched a fresh load of what it had saved.
- I also tried touch and double taps, widths from 320 px, sorting each column, a frozen tab, a saved
  floor that was cut short, saving and opening under odd names, printing from a phone and in dark
  mode, and notices at the edge of each size of type. Nothing was lost.

### Bugs

Both are small, and change no limit.

1. **A plan's caption shows the sides the wrong way round, after a name that reads right to left.**
   - Input: a room of 16 by 6 m named "אולם", with a door at top 14. Look at "Where the doors are".
   - Right: the name, and then "16.0 × 6.0 m", as for any other room. The length is the top wall,
     which the spots are measured along.
   - Seen, from left to right: "6.0 × 16.0", the name, and then "m" by itself.
2. **The map cuts short names that would fit, if they aren't in Latin letters.**
   - Input: three rooms named "Аудитория 1", "Аудитория 2" and "Lecture theatre 1".
   - Right: all three in full. The first two have 11 characters, and the third has 17.
   - Seen: the third is in full, and the first two both read "Аудитори…", with room to spare. The map
     doesn't tell them apart.

### For the owner to decide

Each follows from README.md, and may be deliberate, but could hurt someone. Rooms are standing
crowds, the code is the sample, and doors have no spots, unless it says otherwise.

- **The best door change can close a room, and doesn't say so.** Five spaces are in a row: West hall
  (16 by 12 m), a lobby (4 by 3 m), Bar (10 by 8 m), another such lobby, and East hall (16 by 12 m).
  Each hall has an exit of 1800 mm, and each lobby one of 900 mm. The doors between them are 1800,
  900, 900 and 900 mm, and the last is G.
  - The rooms may hold 254, 106 and 180. The best change is "Widen door G to 1800 mm", for +180.
  - That gives 360, 0 and 360, and Bar, with two independent routes, is posted "Not to be occupied".
    This isn't rounding, as in bug 2 above: the largest total leaves Bar empty.
  - The second change, a new exit from West hall, also gains 180, and lets Bar hold 159.
- **Two exits side by side in a corridor get no caution, and cancel its dead end.** A hall of 12 by
  10 m opens at top 1 into a corridor of 30 by 1.5 m, at left 0.75. All doors are 1200 mm.
  - With one exit, at right 0.75, the dead end is 44.9 m and the hall may hold 0. With another at
    top 29, which is 1.3 m from the first, it may hold 60, who still walk 44.0 m with no choice.
  - Give the hall two doors instead, at top 1 and 11, into the corridor's bottom 1 and 11. It may
    hold 240, with "There are enough ways out for every room to be full". One fire takes both exits.
- **A file's code comes in unannounced, and stays for later floors.** With the sample code open, open
  a file whose code has 2.5 mm of door per person, and then the village hall. Its limit is 520, not
  340, and Main hall's notice reads 480, not 315. Nothing says that the code has changed. Its figures
  are only under "Sample code" and on the printed report, and no notice has them.
- **A corridor counts however narrow it is.** A hall of 12 by 10 m has an exit, and a second by a
  corridor of 6 by 0.5 m. All doors are 900 mm. It has two routes and may hold 100, with no caution.
  With a corridor 3 m wide but a door of 740 mm into it, it has one route, and may hold 60.
- **At the limit, the drill can leave people behind in a room that holds more than the allowance.**
  Set the door width per person to 10 mm. Hall, of 12 by 10 m, has two doors of 900 mm into Side
  room, which has tables, is 8 by 6 m, and has two exits of 750 mm. They may hold 75 and 17. Lose
  exit C, and the map has Hall with "17 left behind", though the code editor says "Any larger
  crowd has to get out whichever door is lost". It happened on about 1 random floor in 100, but only
  once with the sample code.
