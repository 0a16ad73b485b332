# Late to the Scene

Buildings and textures sometimes pop into view late in an open-world game. This page is for the
engine programmer who has to find out why. You give it a recording of one route, which says when
each asset was requested, loaded, seen and dropped. For each late arrival, it tells you what went
wrong, how much earlier the request had to be, and which unseen assets were holding memory just
then. You can then try fixes against your memory budget.

It's written in Stet, whose pages are experimental, and it has been tried only in Chromium. There's
no server, and a recording never leaves the browser. Nothing is saved, so a reload goes back to the
sample, with no fixes.

    stet run --watch    # serves it at http://127.0.0.1:8080
    stet test           # runs the tests, many of them in Chromium
    stet prove          # proves the claims
    stet release        # writes the site to site/dist

## From a recording to a fix

**1. Open a recording.** The page starts on a simulated sample. Save this as village.json, and press
"Open a recording" or drop the file on the page.

```json
{
  "name": "Village",
  "budget": 52428800,
  "route": [{"time": 0, "x": 0, "y": 0}, {"time": 8000, "x": 160, "y": 0}],
  "assets": [
    {"name": "inn", "bytes": 8388608, "needs": ["brick"],
     "place": {"x": 100, "y": 30}, "visible": [[3000, 6000]],
     "loads": [{"requested": 500, "started": 500, "loaded": 1000}]},
    {"name": "brick", "bytes": 16777216,
     "loads": [{"requested": 1000, "started": 2000, "loaded": 3500}]},
    {"name": "crypt", "bytes": 33554432,
     "loads": [{"requested": 900, "started": 1000, "loaded": 2000}]}
  ]
}
```

**2. Read the explanation.** A recording opens at the asset that was missing longest. Here that's
the inn, whose cause is "Stuck in the queue", and the page says:

> Needed at 3.000 s, and appeared 500 ms later. It needs brick, which was requested 2 s ahead and
> loads in 1.5 s, but waited 1 s in the queue. Loading at once would have left 500 ms to spare.
>
> Request brick 500 ms earlier. That's 2.5 s ahead of the need, at 0.500 s, with the camera 95 m
> away in place of 85 m.

The crypt is listed under "Loading while it waited", and again under "Unseen in memory", which says
"32.0 MiB in 1 asset, 32.0 MiB never seen".

**3. Try some fixes.** The Fixes tab begins with "0 of 1 cured." and "Peak 56.0 MiB, 6.0 MiB over
budget." Add a fix for "Asset: crypt", with the action "Skip if never seen". Add another for "Asset:
brick", with "Request earlier", and press "Fit the budget". That sets the amount to 500, and the tab
says "1 of 1 cured." and "Peak 24.0 MiB, 26.0 MiB under budget."

**4. Take them to your engine.** Press "Spreadsheet" to download what each asset gets:

    asset,earlier_ms,keep_ms,skipped,sooner_ms
    brick,500,0,no,0
    crypt,0,0,yes,0

## Getting around

The timeline has a lifeline for each asset under a chart of the memory total. Beside it are a sketch
of what the camera saw and a plan of the route.

- **Choose a late arrival** from the table or the timeline, or step through them with N and P.
  "Watch" replays it.
- **Drag along the memory chart** to move through time, as far as its edges, and turn the wheel
  there to zoom. Drag the lifelines to pan.
- **Click the plan** to choose an asset, or to go to that part of the route.
- **"Ask earlier?"** tries one head start on every request, and shows how many arrivals it saves and
  what it costs in memory.
- **The Guide** has the other keys, and the sample to download.

## Writing a recording

A recording is one JSON object. Times are whole milliseconds, and distances are meters, with x to
the east and y to the north. A field marked ? may be left out.

| In | Fields |
|-|-|
| The recording | `name`?, `budget`? in bytes, `route`, `assets` |
| Each point of `route` | `time`, `x`, `y`, and `facing`? in degrees counterclockwise from the east. Without that, the camera looks the way that it's going |
| Each of `assets` | `name`, `bytes`, `kind`?, `needs`? as a list of names, `loads`?, `visible`? as a list of `[from, to]`, `place`? |
| Each of `loads` | `requested`, `started`?, `loaded`?, `dropped`? |
| `place` | `x`, `y`, and `width`?, `depth`? and `height`?, which are otherwise 10 |

Leave out an event that never happened, and give a canceled request a `dropped`. Record `started` if
you can, or the queue can't be blamed. Only an asset with a `place` is on the plan and in the
camera's view.

A file is refused, with the reason, if a field is unknown, missing or out of range. So is one with
an empty route, no time passing, two assets of one name, a need that isn't there, a loop of needs,
times out of order, an asset that's requested again before it's dropped, or sizes that add up to
more than an exabyte. For a loop of more than ten assets, the reason names the first ten, and says
how many it has.

## Reading the spreadsheets in a script

There's one spreadsheet of the late arrivals, and one of the fixes. Both are CSV in UTF-8, and begin
with a byte-order mark.

**Both put a `'` before a name that could be taken for a formula,** so `=café` is written `'=café`.
That's a name that begins with `=` or `@`, a tab or a line break, or with a `+` or `-` that doesn't
begin a number. Such a sign is also marked after a comma, a semicolon, a tab or a line break inside
a name, and one that had a `'` before it gets another. A script has to take the mark off to get the
name back. Any cell may be in quotes, even a number, so use a CSV reader.

## The rules, and which are proved

Each rule is given once, as either proved or only tested. A proved rule holds for every recording,
of the functions in site/src/rules and site/src/files. The proofs begin at the fields that Stet's
JSON reader gives, and end at the figures that the views are handed. They say nothing of a call that
doesn't return, as when memory runs out.

So even for a proved rule, **it's only tested that the page shows the result.** That goes for the
wording, the rounding, dragging, writing the spreadsheets, the geometry of the route and the places,
and all that's drawn. It also goes for the sums that the views do themselves: the counts by cause,
the total under "Unseen in memory", the excess over the budget, how many arrivals make "Half", and
the time missing.

The rules use these terms:

- An asset's *parts* are the asset itself and all that it depends on. A part, such as a texture,
  counts as in view whenever something that depends on it is.
- An asset is *held* from the start of its load until it's dropped. A request that's still in the
  queue holds nothing.
- A span of time includes its start and not its end. So an asset that loads in the millisecond that
  it's needed is in time, and one that's dropped in the millisecond that it loads never finished.
- *Earlier* means that a request is made that much sooner, and waits and loads for as long as it
  did. One that never started, or never finished, still doesn't. It doesn't call off the drop before
  it, so the asset isn't ready between that drop and the end of the moved load. While two loads
  overlap, the asset is held once.

### Reading a file

These are proved:

- The recording has the file's budget, and its assets one for one, each with its name, kind, size,
  needs, sightings and loads. It runs from the first time that the file mentions to the last.
- Each load has the events that the file gives it, and no others, except that one with `loaded` and
  no `started` is taken to have started at once. So its time in the queue counts as loading and as
  held, and a queue's fault comes out as "Requested too late". A `started` that equals `requested`
  is a recorded start.
- A file whose fields can be read is refused only for a fault that "Writing a recording" lists.

These are only tested:

- The JSON is read rightly, and each bad file is refused with the right reason. The ranges of its
  numbers are checked every time that a file is read.
- A notice above the counts of causes says how many loads have no recorded start, out of all that
  have `loaded`.

### Memory

These are proved:

- **The memory total at any instant is exactly the sum of the sizes of the assets then held.**
- The peak is the total at some instant that the playhead can reach, and no such instant has more.
  The playhead stops a millisecond before the recording's last time. So a load that starts at that
  very time isn't on the chart or in the peak, unless a head start or a fix moves it.
- The unseen assets at an instant are exactly those that are held while nothing in view needs them.
  Each says rightly when it's next used, when it was last used, or that it never is.
- "In use" is exactly the rest of the total, and the "unseen" figure beside the chart is exactly
  what the list adds up to for the same instant.

These are only tested:

- During playback, that list moves only every 250 ms of the recording, and its heading says which
  instant it's of.
- Sizes are shown rounded, in powers of 1,024. Point at the total, or tab to it, for its exact
  bytes.

### Late arrivals and their causes

These are proved:

- **An asset is ready exactly when it's loaded and everything that it depends on is ready.**
- The late arrivals cover exactly the instants at which an asset is visible and isn't ready, so one
  that's dropped while it's visible and ready is late again from then. Each wait is listed once and
  whole, in order of time, and says rightly whether the asset appeared.
- An arrival names exactly the parts that weren't loaded when it was needed, once each. It has each
  one's cause, last drop, any recent cancel, next request and the load that ended its wait.
- A part was "Dropped too soon" if it's needed again within the time that's set under "Too soon".
  That comes before the other causes, since without the drop there'd have been nothing to load. A
  cancel isn't a drop, however recent, and the part is judged by its next request.
- **The queue is blamed only if loading at once would have been in time,** for the asset and for all
  that it depends on. If it would have been, only a recent drop can take the blame instead.
- The queue isn't blamed for a request that never finished, since its load time isn't known. Its
  cause is "Never finished", unless it had already loaded for too long to have been in time. That
  stays so if it's requested again, and the head start is then measured by the load that finished.
- Failing a recent drop, a part was "Requested too late" exactly when it would have been late even
  with no queue.
- Of several missing parts, the one that came last is blamed, and its cause is the arrival's. Those
  that were only queued are left out, unless they all were. One that never came counts as last.
- A wait stays whole when a part is dropped during it, and its cause and head start are for the
  moment of need. At any instant of the wait, a part is missing exactly when it was named and hasn't
  come yet, or is listed as dropped during the wait and isn't back yet.

These are only tested:

- A tie for the blame goes to the asset itself, and then by the order of its `needs`.
- "Too soon" begins at 5 seconds, and the count of "Never finished" shows only if there is one.
- Each drop during a wait is listed once, with its time, and is marked on that part's lifeline. It
  isn't counted under "Dropped too soon", or in the spreadsheet.
- The blamed part's last request to have ended at or before the need may have been canceled within
  "Too soon" of it. Whatever the cause, the explanation then says when it was made and canceled, and
  that letting it finish might have been enough.
- No sentence gives the load time of a load with no recorded start, or its outcome with no queue. If
  it's blamed as "Requested too late", and was requested before the need, the explanation gives the
  time from request to loaded, and says that some may have been in the queue.
- "Loading while it waited" lists the five that loaded for longest while the blamed request was in
  the queue, and counts the rest. A load with no recorded start is given there as "up to" so much.

### How early to ask

These are proved:

- With the table's head start, the asset is ready when it's needed, and with a millisecond less it
  isn't. It's "unknown" only if no head start would do.
- The advice has a figure for the blamed part and one for the others, and the table has the larger.
  Following it has every part in time, and neither figure could be smaller. Each part then stays for
  the whole of the wait, unless it's listed as dropped during it.
- The replay bars are of the blamed load alone. They show it as recorded, with no queue, and moved
  by the advised figure, which lands it at the moment of need. "With no queue" is there exactly when
  its start was recorded. Unless a drop is blamed, that bar is in time exactly when the queue is
  blamed.
- "Ask earlier?" counts exactly the arrivals that would be ready at the moment of need, and the head
  start that it offers for saving so many is the least that does. Its memory is exactly what would
  be held. Its peak is the most of that at an instant that the playhead can reach, and is never
  below the recorded peak.

It's only tested that the advice also says to keep a part in memory, if that was dropped too soon or
during the wait.

### Fixes

A fix has a target and an action. The target is everything, a kind, a folder or one asset, and a
folder, at any depth, has the names that begin with it and a "/". The fix covers its target's assets
and all that they depend on.

These are proved:

- **"Request earlier"** by itself has an asset held and loaded just when "Ask earlier?" would.
- **"Keep longer"** puts off the drop of each finished load, but not a cancel. If the next request,
  at its recorded time, comes before the put-off drop, the asset stays loaded. That request then
  counts as finished, even if it was canceled, so its drop is put off too.
- **"Skip if never seen"** removes every load of exactly those covered assets that are never in
  view, nor needed by anything in view. Its count is of those, even if they have no loads.
- **"Drop sooner"** brings forward the drop of each finished load by all that the asset gets, but
  not to before that load finished in the recording. A cancel doesn't move, and a load that's never
  dropped stays so. It never raises the total at any instant, whatever the other fixes are.
- Where fixes overlap, an asset gets the largest amount of each action, and a skip outranks them
  all. Being kept longer by more than 0 outranks being dropped sooner, and "Request earlier" applies
  beside either.
- **No set of fixes makes an asset missing at an instant when it was in view and ready in the
  recording.** So an asset gets one amount for all of its sooner drops. That's the most, up to what
  was asked, that takes nothing away at such an instant, from itself or from one that depends on it.
  The tab counts exactly the assets that get less, leaving out those that are kept longer.
- The totals and cures are those of applying each asset's amounts to its own loads, with nothing
  else held back, so the rule above holds for an engine that's given those amounts. An asset is
  held, or loaded, whenever any of its changed loads has it so, and the total is exactly the sizes
  of those that are held, each counted once. With no fixes, the total and what's ready are as
  recorded.
- An arrival is cured exactly when all its parts would be loaded for the whole of the recorded wait,
  which asks more than "Ask earlier?" does. They're all in the total then, too. What's left of any
  other wait is exactly the instants at which one of them wouldn't be loaded.
- **"Fit the budget"** finds the least amount that cures as many arrivals as any can without the
  peak going over the budget, with the other fixes as they are. With no budget there's no ceiling.
  It finds none exactly when even 0 is over.

These are only tested:

- If even 0 is over, Fit says so and changes nothing, and it never changes another fix. "Drop
  sooner" has no Fit of its own.
- The spreadsheet has a row for each asset that's skipped or given more than 0. Its `sooner_ms` is
  the amount that the asset gets, and is 0 where that's outranked. Doing just what the rows say
  gives the page's totals and cures.
- Fixes never change the recorded figures, the explanations or "Ask earlier?". The arrivals that are
  left are listed longest first.
- The fixes stay when another recording is opened. One whose target isn't there is marked and does
  nothing. Its Fit is disabled, since that would set 0 and lose the amount that suits the other
  route.
- A good amount is in force as it's typed, and may have commas, as in 2,881. If the next keys make
  it bad, as when 1 becomes 1.5, it goes back to what it was before those keys began.
- A target's count is of the arrivals in which one of its own assets was late or missing. Targets
  with the same count come as everything, kinds, folders and assets, and then by name. A kind or a
  folder with an empty name isn't a target.
- The list of targets has the first hundred that match the search, and always one whose whole name
  was typed. Names are ordered by their characters' codes, here and in the spreadsheet, so capitals
  come first.

### The plan, the timeline and names

These are all only tested:

- Choosing an arrival zooms the plan until the asset, the camera and the two request marks are
  apart, but never so far that one is out of sight. So two that are very close, beside one that's
  far off, can still overlap. The request is a smaller dot on top of the other, so that both show.
- The plan keeps the camera in sight as the playhead moves, however it came to be zoomed. It slides
  without zooming, only when the camera nears an edge, and slides back when the camera returns.
- Choosing an asset brings it into sight beside the camera, and zooms out if both wouldn't fit. One
  that's clicked on the plan is in sight already, so that moves nothing.
- At its widest the plan is always the whole route, which has the camera and every asset, and only
  then is "Show all" gray. Its buttons are beside it, so that they cover nothing.
- However the plan was zoomed, "Show all" takes it back to the whole route. "Whole route", F and
  opening a recording take the timeline back too, so "Whole route" is disabled only while neither is
  zoomed.
- Choosing an arrival has the timeline take in any canceled request that the explanation names and
  that's out of sight. A click on the timeline moves it for no other reason.
- A name that doesn't fit on its line loses its beginning, and pointing at it gives all of it. So
  does a fix's target, of any sort. Headings and sentences wrap instead.

## Limits

- **The page doesn't simulate your queue,** or know that one load has to finish before another is
  requested.
- **Your engine may call off a drop when the asset is requested again first.** The page doesn't, so
  a smaller head start than it gives may do, and more memory may be held. Three of the sample's
  arrivals are like this. One of market/arcade_08's is told 3.598 s, where 101 ms would then do.
- **A sooner drop can undo another fix's cure,** and the result then shows it. Its amount goes by
  the recording alone, so what was in view but missing holds no drop back. Nor is the amount larger
  where an earlier request would have the asset back in time.
- **A long chain of dependencies is slow to open,** since the page keeps each asset's whole set of
  them. In Chromium, 10,500 assets in a shallow graph opened in 0.3 s. A chain of 3,000 took 10 to
  14 s and 1.2 GB with each asset in view, and a chain of 10,000 took at least 31 s and 4 GB.
- **A long route with a point for every frame is slow to move through,** so thin it. With no GPU, a
  step of the playhead took 0.35 s on an hour's route, and 3 s on one of four hours. With 40,000
  late arrivals, it takes over half a second.
- **Terrain that has a `place` takes every click on the plan over it,** so those can't go to the
  route.
- **A camera that starts at rest with no `facing` looks east until it moves,** so the sketch can
  miss a late asset.
- **Straight after a fix's target is picked, typing goes into the old label,** and finds nothing.
  Leave the field and come back to search again.

On a 15 km drive with 10,000 assets, 37,000 loads and 1,000 late arrivals, a change of amount showed
in 0.1 s, and Fit took 0.6 s. With ten fixes that each covered everything, Fit took 2 s, and beside
one that dropped everything sooner, about 1 s.

## The code

Under site/src, rules/ has the analysis and its claims, files/ reads and writes files, and sample/
has the toy streamer that records the sample. drawing/ has geometry and wording, state/ has the
page's vars, and views/ has its markup. files/meaning.stet says what a file means, for the reader's
claims, so keep it apart from the reader's code. files/promises.stet proves SPEC.md's three rules in
those terms too.

model/ writes random recordings as text, and compares the page's figures, explanations and fixes
with those of a slow model that shares no code with it. It checks Fit against trying every amount,
and does just what the fixes' spreadsheet says. The page tests read figures and drawings back from
small recordings that are worked out by hand, and open one of 10,500 assets. testing/ has their
recordings and steps, and readme.tests follows the example above.

It uses Stet's look, data_table, zoomable, gestures, code_view, uploads, icons, dialog, tabs,
combobox, tooltips, shortcuts, and the divider of panes. It leaves these parts:

- **data_table and zoomable for the lifelines,** which are a drawing that zooms along one axis while
  its names stay still. They use gestures and a long list.
- **data_table's empty state in the Fixes tab,** whose picture left no room for "All are cured."
- **Panes,** since on a small screen the panels have to become one scrolling column.
- **tree_view,** since dependencies are shared, and a tree would repeat them. They're a flat list.
  So are the targets, which go by their counts and not by their folders.
- **range_slider,** since its two thumbs can't choose 20 ms out of ten minutes.
- **toasts,** since the reason that a file was refused should stay while it's being mended.
