# Reviews

## 2027-01-09, of 05345a2

Two bugs, both in the plan. No figure was found to disagree with a claim.

I drove the built page in Chromium, at 1,280 by 720 unless it says otherwise. A load is written as
requested / started / loaded / dropped, and the route runs from 0 to 60,000.

- 467 random recordings, opened one over another with five fixes in force, against a model of my
  own. The totals, peaks, cures and time missing all agreed, and so did Fit on a third of them.
- The ticket's cases 1 and 6, the latter in three sizes of window, and "All are cured." in case 7.
- Files that were cut short, doubled, empty, in UTF-16, or had a BOM, a null, a fraction or a
  repeated field. Odd names, the largest times and amounts, and the same file opened twice.
- 10,000 assets on an hour's route, with flickering visibility, or sharing 1,000 dependencies, and
  one asset with 6,000 loads. None took much over 4 s to open, or 3 s to Fit.

### Bugs

**1. The plan can be left off-center at its widest, and then loses the camera and the chosen asset.**
Open this, choose the tower in the table, move the playhead to 50,000, and choose the barn among the
lifelines.

    {"route": [{"time": 0, "x": 0, "y": 0}, {"time": 60000, "x": 900, "y": 0}],
     "assets": [
      {"name": "tower", "bytes": 1048576, "place": {"x": 150, "y": 400}, "visible": [[10000, 20000]],
       "loads": [{"requested": 9000, "started": 9000, "loaded": 10500}]},
      {"name": "barn", "bytes": 1048576, "place": {"x": 900, "y": 0},
       "loads": [{"requested": 0, "started": 0, "loaded": 100}]}]}

- Right: the camera stays in sight, and so does the barn once it's chosen, as the ticket and
  README's "Zooming to an arrival" say.
- Seen: choosing the tower doesn't zoom, but shifts the plan right by a third of its width. The
  camera is off the plan from 45,000 to the end, and choosing the barn leaves that off it too.
  "Show all" is grayed out as if all were showing, though a click on it still works.
- On the sample: press N, move the playhead to 0, and choose gardens/villa_19 and then
  market/clock_tower. The plan doesn't move for the tower, whose middle is just outside the frame.

**2. F, "Whole route" and opening a recording don't undo a zoom that was made by hand.** Load the
page, press the plan's + twice, and press F.

- Right: the whole route, with a scale bar of 100 m. README says that F and "Whole route" go back to
  it as "Show all" does, and that "a recording opens on the whole route".
- Seen: the plan stays at 20 m. It does too after "Whole route", after the Guide's "Open the sample",
  and when a file is zoomed that way and then a new run of the same name and route is opened.

### For the owner to decide

1. **The spreadsheet's `sooner_ms` isn't safe to apply as it stands.** README names this gap, and
   it's a large one. On the sample, drop everything 4,000 sooner. The page shows no more time
   missing, since it holds drops back, and all 97 rows say 4000. By my count, an engine that did just
   what the rows say would take 71 of the 76 visible assets off the screen while they're in view.
   The spreadsheet doesn't say which drops were held back, nor does the Fixes tab.
2. **"A request for an asset that's still in memory keeps it there" isn't what the figures do.** A
   house that's in view from 10,000 to 20,000 has 0 / 0 / 100 / 9,000 and 9,100 / 11,000 / 13,000 / –.
   By that rule, 101 ms earlier would save it. The page advises 3 s, and at 2,999 "Ask earlier?"
   says "0 of 1 would be in time". On the sample, market/arcade_08 is told 3.598 s where the rule
   gives 101 ms. I don't count it as a bug, since case 1 of the earlier ticket on fixes expects that
   asset to be left at 2,881. Either the rule's words or the figures should change.
3. **A sooner drop can take away what another fix put on screen.** A house that's in view from 10,000
   to 20,000 has 9,000 / 9,000 / 21,000 / 22,000, and needs brick, with 0 / 0 / 100 / 22,000.
   Requesting everything 11,000 earlier cures it. Also drop everything 4,000 sooner, and it vanishes
   at 18,000. The result does show it, as "0 of 1 cured" with 2 s missing.
4. **A long chain can be much slower than README's 2 s.** One of 3,000 assets, each in view at its
   own time, took 14 s and 1.2 GB to open.
