# Reviews

## 2027-01-09, of 05345a2

Two bugs, both in the plan. No figure was found to disagree with a claim.

I drove the built page in Chromium, at 1,280 by 720 unless it says otherwise. A load is written as
requested / started / loaded / dropped, and the route runs from 0 to 60,000.

- 467 random recordings, opened one over another with five fixes in force, against a model of my
  own. The totals, peaks, cures and time missing all agreed, and so did Fit on a third of them.
- The ticket's cases 1 and 6, the latter in three sizes of window, and "All are cured." in case 7.
- Files that were cut short, doubled, empty, in UTF-16, or had a BOM, a null, a fraction or a
  repeated field. Odd names, the largest times and amounts, and the same file opened twice.
- 10,000 assets on an hour's route, with flickering visibility, or sharing 1,000 dependencies, and
  one asset with 6,000 loads. None took much over 4 s to open, or 3 s to Fit.

### Bugs

**1. The plan can be left off-center at its widest, and then loses the camera and the chosen asset.**
Open this, choose the tower in the table, move the playhead to 50,000, and choose the barn among the
lifelines.

    {"route": [{"time": 0, "x": 0, "y": 0}, {"time": 60000, "x": 900, "y": 0}],
     "assets": [
      {"name": "tower", "bytes": 1048576, "place": {"x": 150, "y": 400}, "visible": [[10000, 20000]],
       "loads": [{"requested": 9000, "started": 9000, "loaded": 10500}]},
      {"name": "barn", "bytes": 1048576, "place": {"x": 900, "y": 0},
       "loads": [{"requested": 0, "started": 0, "loaded": 100}]}]}

- Right: the camera stays in sight, and so does the barn once it's chosen, as the ticket and
  README's "Zooming to an arrival" say.
- Seen: choosing the tower doesn't zoom, but shifts the plan right by a third of its width. The
  camera is off the plan from 45,000 to the end, and choosing the barn leaves that off it too.
  "Show all" is grayed out as if all were showing, though a click on it still works.
- On the sample: press N, move the playhead to 0, and choose gardens/villa_19 and then
  market/clock_tower. The plan doesn't move for the tower, whose middle is just outside the frame.

**2. F, "Whole route" and opening a recording don't undo a zoom that was made by hand.** Load the
page, press the plan's + twice, and press F.

- Right: the whole route, with a scale bar of 100 m. README says that F and "Whole route" go back to
  it as "Show all" does, and that "a recording opens on the whole route".
- Seen: the plan stays at 20 m. It does too after "Whole route", after the Guide's "Open the sample",
  and when a file is zoomed that way and then a new run of the same name and route is opened.

### For the owner to decide

1. **The spreadsheet's `sooner_ms` isn't safe to apply as it stands.** README names this gap, and
   it's a large one. On the sample, drop everything 4,000 sooner. The page shows no more time
   missing, since it holds drops back, and all 97 rows say 4000. By my count, an engine that did just
   what the rows say would take 71 of the 76 visible assets off the screen while they're in view.
   The spreadsheet doesn't say which drops were held back, nor does the Fixes tab.
2. **"A request for an asset that's still in memory keeps it there" isn't what the figures do.** A
   house that's in view from 10,000 to 20,000 has 0 / 0 / 100 / 9,000 and 9,100 / 11,000 / 13,000 / –.
   By that rule, 101 ms earlier would save it. The page advises 3 s, and at 2,999 "Ask earlier?"
   says "0 of 1 would be in time". On the sample, market/arcade_08 is told 3.598 s where the rule
   gives 101 ms. I don't count it as a bug, since case 1 of the earlier ticket on fixes expects that
   asset to be left at 2,881. Either the rule's words or the figures should change.
3. **A sooner drop can take away what another fix put on screen.** A house that's in view from 10,000
   to 20,000 has 9,000 / 9,000 / 21,000 / 22,000, and needs brick, with 0 / 0 / 100 / 22,000.
   Requesting everything 11,000 earlier cures it. Also drop everything 4,000 sooner, and it vanishes
   at 18,000. The result does show it, as "0 of 1 cured" with 2 s missing.
4. **A long chain can be much slower than README's 2 s.** One of 3,000 assets, each in view at its
   own time, took 14 s and 1.2 GB to open.

## 2027-01-09, a second look, of 2b1e116

Two more bugs, both in the controls. I found no wrong figure or verdict, and no panic. The code is
the same as in the review above, so its bugs still stand, and I didn't try them again.

I drove the built page in Chromium, mostly at 1,280 by 720, and kept to what that review left out.

- 200 random recordings with 640 late arrivals, against a model of my own. They had cancels, missing
  starts, unsorted loads, repeated needs and four settings of "Too soon". The causes, blamed parts
  and head starts in the spreadsheet agreed, and so did "Ask earlier?" and the unseen assets. I read
  one of each form of explanation that they gave.
- About 4,000 random clicks, keys, drags and turns of the wheel, with recordings opened among them.
- Sorting the arrivals by each column, clicking a zoomed plan, editing and removing fixes, opening
  the downloaded sample, and pinching and tapping at a phone's size.
- Routes with a point for every frame, a file padded to 300 MiB, a texture that holds up 10,000
  assets, and an asset that waits for 10,000 parts.

### Bugs

**1. Dragging just past either end of a zoomed memory chart can throw the playhead far along the
route.** Load the page and press W three times, so that it shows about 9.8 to 25.8 s. Press in the
middle of the chart, drag to its right edge, and go on a pixel at a time.

- Right: the playhead stops at the edge, at 25.826 s, or goes on smoothly. Inside the chart a pixel
  is 22 ms. It does stop at other zooms, such as after one W, or after N.
- Seen: at 1, 2, 3 and 4 pixels past the edge, the clock reads 25.826, 38.662, 51.498 and 54.149 s,
  which is the end of the route. The timeline goes with it, so the stretch that was being studied
  is lost. Past the left edge it reads 9.781, 6.572, 3.363 and 0.154 s. After two or four presses
  of W, it jumps once at the right edge, by 19 s or 9 s.

**2. A fix's target can't be searched for again straight after one is picked.** On the sample, add a
fix, click its target, type "market", and pick "Folder: market". Click the middle of the field
again, and type "harbor".

- Right: the list has "Folder: harbor". The first click empties the field for a search, and the
  second looks like it, since it opens the list of all targets.
- Seen: the old label stays and the letters go into it, so the field reads "Folder:harbor market"
  and the list says "No matches". The fix keeps its old target. Leaving the field and coming back
  gets round it.

### For the owner to decide

1. **A route with a point for every frame makes a long recording slow to move through.** With a
   point each 16 ms and 2,000 assets, a step of the playhead took 0.04 s on a route of ten minutes,
   0.35 s on one of an hour, and 3 s on one of four hours. At 1×, the last played 0.4 s in about
   3 s. That's with no GPU. Neither README nor the Guide says to thin a route.
2. **Terrain with a `place` stops clicks on the plan from going to the route.** Take a route from
   (0, 0) to (900, 0), and an asset at (450, 0) that's 1,000 wide and 400 deep. A click on the
   route's line chooses that asset, and the playhead stays where it was. An open world may well
   have such tiles under all of its route.
3. **A camera that starts at rest, with no `facing`, looks east until it moves.** Let it stand for
   5 s and then go north, toward a tower that's late at 1,000. The caption says "tower is missing",
   but the sketch looks away from it, and has no outline in sight.
4. **Long paths all look alike in the lists.** With names such as
   Content/Environment/Harbor/Buildings/Warehouses/SM_Warehouse_Large_Brick_02.uasset, each lifeline
   reads "Content/Environment/…", and the tables cut off the end too. It takes pointing at a name,
   or choosing it, to tell which it is.
