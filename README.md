# Late to the Scene

A page that shows why buildings and textures pop in late on a recorded route through a game. It
draws a lifeline for each asset under the memory total, beside a plan of the route and a sketch of
what the camera saw. For each late arrival it says what went wrong, how much earlier the request had
to be, and which unseen assets were holding memory at that moment.

It's written in Stet, whose pages are experimental, and it has been tried only in Chromium. There's
no server, and a recording never leaves the browser.

    stet run --watch    # serves it at http://127.0.0.1:8080
    stet test           # runs the tests, many of them in Chromium
    stet prove          # proves the claims
    stet release        # writes the site to site/dist

## Using it

It opens on a simulated sample, at the asset that was missing longest. Open your own recording, or
drop it on the page.

- **Choose a late arrival** from the table or the timeline, or step through them with N and P.
  The plan zooms until its marks are apart, and then follows the camera. The timeline takes in any
  canceled request that its explanation names. **Watch** replays it.
- **Drag along the memory chart** to move through time, as far as its edges, and turn the wheel
  there to zoom. Drag the lifelines to pan. Click the plan to choose an asset, or to go to that part
  of the route.
- **Ask earlier?** tries one head start on every request, and shows how many arrivals it saves and
  what it costs in memory.
- **Fixes** tries a set of changes together, each to its own assets, against the budget. It shows
  which arrivals they cure, and gives a spreadsheet of what each asset gets.
- **Guide** has the other keys, an example of a recording, and the sample to download.

## The rules

The brief leaves these open, and the owner has settled them.

- **An asset is held from the start of its load until it's dropped.** A request that's still in the
  queue holds nothing.
- **A drop is too soon if the asset is needed again within 5 seconds,** which you can change. It
  comes before the other causes, since without it there'd have been nothing to load.
- **The queue isn't blamed for a request that never finished,** since its load time isn't known.
  Unless it had already loaded for too long to have been in time, it goes under a fourth heading,
  "Never finished", which shows only if there is one. If it was requested again, the cause is still
  that of the first request, and how much earlier to ask is measured by the one that finished.
- **A cancel isn't a drop,** however recent. The asset is judged by its next request, so it's
  usually "Requested too late". But take the blamed part's last request to have ended at or before
  the need. If it never finished, and was canceled within "Too soon" of the need, the explanation
  says when it was made and canceled, and that letting it finish might have been enough, whatever
  the cause.
- **A load that has `loaded` and no `started` is taken to have started at once.** So its time in the
  queue counts as loading and as held, and a queue's fault comes out as "Requested too late". A
  notice above the counts of causes says how many such loads there are, out of all that have
  `loaded`. A `started` that equals `requested` is a recorded start.
- **The page never gives such a load's load time, or its outcome with no queue.** It has no "With no
  queue" bar. If it's blamed as "Requested too late", and was requested before the need, the
  explanation gives the time from request to loaded, and says that some may have been in the queue.
  Under "Loading while it waited", its time is given as "up to" so much.
- **Of several missing parts, the one that came last is blamed,** leaving out those that were only
  queued unless they all were. All are listed. One that never came counts as last. A tie goes to the
  asset itself, and then by the order of its `needs`. The replay bars are of the blamed part alone.
  The advice has a figure for it and one for the others, and the table has the larger.
- **"Earlier" supposes that each request would wait and load for as long as it did.** The page
  doesn't simulate your queue, or know that one load has to finish before another is requested. A
  request that never started, or never finished, still doesn't.
- **A request that's moved to before the last drop doesn't call that drop off.** It still waits and
  loads for as long as it did, and the asset isn't ready between the drop and the end of that load.
  So the figure is what has it finish by the need, and "Ask earlier?" counts the arrival as saved
  only then. While the two loads overlap, the asset is held once. Three of the sample's arrivals are
  like this.
- **A wait stays whole when a part is dropped during it.** It's one late arrival, whose cause and
  head start are for the moment of need. The drop is listed with it and marked on that part's
  lifeline, and the advice is also to keep that part. It isn't counted under "Dropped too soon", or
  in the spreadsheet.

### Fixes

- **A target is everything, a kind, a folder or one asset.** A folder, at any depth, has the names
  that begin with it and a "/". A fix covers its target's assets and all that they depend on. A
  target's count is of the arrivals in which one of its own assets was late or missing.
- **Request earlier** moves loads as "Ask earlier?" does.
- **Keep longer** puts off the drop of each finished load, but not a cancel. If the next request, at
  its recorded time, comes before the put-off drop, the asset stays loaded. That request then counts
  as finished, even if it was canceled, so its drop is put off too.
- **Skip if never seen** removes every load of a covered asset that's never in view, nor needed by
  anything in view.
- **Drop sooner** brings forward the drop of each finished load, but not to before that load
  finished in the recording. A cancel doesn't move, and a load that's never dropped stays so.
- **No set of fixes makes an asset missing at an instant when it was in view and ready.** So each
  asset gets one amount for all of its sooner drops. It's the most, up to the amount asked for, that
  takes nothing away at such an instant in the recording, whether of the asset itself or of one that
  depends on it. The tab says how many get less, leaving out those that are kept longer.
- **That amount goes by the recording alone.** What was in view but missing holds no drop back, so a
  sooner drop may undo another fix's cure, and the result then shows it. Nor is the amount larger
  where an earlier request would have the asset back in time.
- **Where fixes overlap, an asset gets the largest amount of each action,** and a skip outranks them
  all. Being kept longer by more than 0 outranks being dropped sooner, and "Request earlier" applies
  beside either. An asset is held, or loaded, whenever any of its changed loads has it so.
- **An arrival is cured if its asset is ready for the whole of the recorded wait.** That asks more
  than "Ask earlier?", which looks only at the moment of need.
- **"Fit the budget" sets the least amount that cures as many arrivals as any can** without the peak
  going over the budget, and leaves the other fixes alone. With no budget there's no ceiling. If
  even 0 is over, it says so and changes nothing. "Drop sooner" has no Fit of its own.
- **The spreadsheet has a row for each asset that's skipped or given more than 0.** Its last column,
  `sooner_ms`, is the amount that the asset gets, and is 0 where that's outranked. Doing just what
  the rows say, with the actions as they're given above, gives the page's totals and cures.
- **The fixes stay when another recording is opened.** One whose target isn't there is marked, and
  does nothing.
- **Fixes never change the recorded figures, the explanations or "Ask earlier?".**
- **A good amount is in force as it's typed.** If the next keys make it bad, as when 1 becomes 1.5,
  the amount goes back to what it was before those keys began. It may have commas, as in 2,881.
- **Fit is disabled on a fix whose target isn't there,** since it would set 0, and lose the amount
  that suits the other route.
- **A covered asset that's never seen counts as skipped even if it has no loads.**
- **A kind or a folder with an empty name isn't a target.** Targets with the same count come as
  everything, kinds, folders and assets, and then by name. The list has the first hundred matches,
  and always one whose whole name was typed. Names are ordered by their characters' codes, here and
  in the spreadsheet, so capitals come first.

### Zooming to an arrival

- **The plan zooms until the asset, the camera and the two request marks are apart,** but never so
  far that one is out of sight. So two that are very close, beside one that's far off, can still
  overlap. The request is a smaller dot on top of the other, so that both show.
- **It keeps the camera in sight as the playhead moves,** however it came to be zoomed. It slides
  without zooming, only when the camera nears an edge, and slides back when the camera returns.
- **At its widest it's always the whole route,** which has the camera and every asset, and only then
  is "Show all" gray. Its buttons are beside it, so that they cover nothing.
- **Choosing an asset brings it into sight beside the camera,** and zooms out if both wouldn't fit.
  One that's clicked on the plan is in sight already, so that moves nothing.
- **The plan's "Show all" goes back to the whole route,** and "Whole route" or F takes the timeline
  back too. A recording opens on the whole route. Each does so however the plan came to be zoomed,
  so "Whole route" is disabled only while neither the plan nor the timeline is.
- **A click on the timeline moves it only to take in a canceled request** that the explanation names
  and that's out of sight.

## What's proved

These are proved for every recording, of the functions in site/src/rules and site/src/files. They
take the file at its word, so a load with no `started` counts as having spent no time in the queue.
An asset's *parts* are the asset itself and all that it depends on.

The brief's rules, which files/promises.stet also proves in terms of the file's own fields:

- **The memory total at any instant is exactly the sum of the sizes of the assets then held.**
- **An asset is ready exactly when it's loaded and everything that it depends on is ready.**
- **The queue is blamed only if loading at once would have been in time,** for the asset and for all
  that it depends on. If it would have been, only a recent drop can take the blame instead.

The peak is the memory total at some instant that the playhead can reach, and no such instant has
more.

Reading a file:

- The recording has the file's assets, one for one, each with its name, kind, size, needs, sightings
  and loads. An event that's left out means what "The rules" and "A recording" say.
- It has the file's budget, and runs from the first time that the file mentions to the last.
- A file whose fields can be read is refused only for a fault that's listed below.

The late arrivals:

- They cover exactly the instants at which an asset is visible and isn't ready. Each wait is listed
  once and whole, in order of time, and says rightly whether the asset appeared.
- Each names exactly the parts that weren't loaded when it was needed, once each, with the one cause
  that fits, its last drop, any recent cancel, its next request and the load that ended its wait.
- Later in the wait, a part is missing exactly when it's one of those and hasn't come yet, or is
  listed as dropped during the wait and isn't back yet.
- The part that's blamed, and so the cause that's counted, is the one that "The rules" says.

For head starts and fixes alike, "earlier" means that a load begins that much sooner, and waits and
takes as long as it did. It doesn't call off the drop before it, and loads that overlap hold the
asset once. In an engine where it does, a smaller head start may do, and more memory may be held.

How early to ask:

- With the table's head start, the asset is ready when it's needed, and with a millisecond less it
  isn't. It's "unknown" only if no head start would do.
- Following the advice has every part in time, neither of its figures could be smaller, and the
  larger is the table's. Each part then stays for the whole of the wait, unless it's listed as
  dropped during it.
- The three replay bars show the blamed load as recorded, with no queue, and moved by the advised
  figure, which lands it at the moment of need. "With no queue" is there exactly when that load's
  start was recorded. Unless a drop is blamed, that bar is in time exactly when the queue is blamed.
- "Ask earlier?" counts exactly the arrivals that would be in time, and the head start that it
  offers for saving so many is the least that does. Its memory is exactly what would be held, and
  its peak is the most of that at an instant that the playhead can reach, which is never below the
  recorded peak.

What's unseen:

- The unseen assets at an instant are exactly those that are held while nothing visible needs them,
  and each says rightly when it's next used, when it was last used, or that it never is.
- "In use" is exactly the rest of the total, and the "unseen" figure beside the chart is exactly
  what the list adds up to for the same instant. During playback, the list moves only every 250 ms
  of the recording, and its heading says which instant it's of.

What a set of fixes does, with the actions as "Fixes" gives them:

- **No set of fixes makes an asset missing at an instant when it was in view and ready in the
  recording.**
- **The totals and cures are those of applying each asset's amounts to its own loads,** with nothing
  else held back. So the rule above holds for an engine that's given those amounts. Writing them
  into the spreadsheet is only tested.
- **The total with the fixes is exactly the sizes of the assets then held, each counted once.**
- **Dropping sooner never raises the total at any instant,** whatever the other fixes are.
- **An arrival counts as cured exactly when its asset, and all that it depends on, would be loaded
  for the whole wait.** They're all in the total then, too. What's left of any other wait is exactly
  the instants at which one of them wouldn't be.
- Each asset gets the largest amount of each action among the fixes that cover it, but no sooner
  drop if it's kept longer. It's skipped exactly when a skip covers it and nothing in view ever
  needs it, and a skip's count is of those.
- But of a sooner drop it gets the most, up to that amount, that takes nothing off the screen. The
  count of those that get less is of exactly the assets for which the whole amount would.
- A sooner drop comes forward by all that the asset gets, but stops at the time that the load
  finished. A cancel doesn't move, and a load that's never dropped stays so.
- An asset that's only requested earlier is held and loaded just when "Ask earlier?" would have it
  so. With no fixes, the total and what's ready are as recorded.
- Fit's amount is within the budget, no amount within the budget cures more, and every smaller one
  cures fewer. It gives none exactly when 0 is over.

### Where the proofs stop

They begin at the fields that Stet's JSON reader gives, and end at the figures that the views are
handed. They say nothing of a call that doesn't return, as when memory runs out.

The rest is only tested:

- Reading the JSON, that each bad file is refused, and the reason that's given.
- The route, the places and their geometry.
- Which part is blamed in a tie, "Loading while it waited", the advice to keep an asset in memory,
  and that each drop during a wait is listed just once, with its time.
- That each view shows the right figure, and the sums that views do themselves: the counts by cause,
  the total under "Unseen in memory", the excess over the budget, and how many arrivals make "Half".
- The counts in the notice of unrecorded starts, and that no sentence gives such a load's load time.
- For the fixes: which targets are offered, with their counts and order, the search, reading an
  amount, adding up the time missing, the order of the arrivals that are left, and that the page's
  recorded figures stay as they were.
- The plan's zoom and what it keeps in sight, and which canceled requests the timeline takes in.
- The wording, the rounding, the spreadsheets, how names are cut, dragging, and all that's drawn.

The ranges of the numbers in a file are checked at run time, as it's read.

site/src/model.tests writes recordings as text, and compares their figures with those of a slow
model that shares no code with the page. It checks the explanations and random sets of fixes
against that model too, and Fit against trying every amount. It also does just what the fixes'
spreadsheet says, and expects the page's figures. The page tests read figures and drawings back from
small recordings that are worked out by hand, and open one of 10,500 assets.

Some other rules that you'd notice:

- A span includes its start and not its end. An asset that loads in the millisecond that it's needed
  is in time, and one that's dropped in the millisecond that it loads never finished.
- An asset that's dropped while it's in view and ready is late again from that moment.
- A texture counts as in view whenever something that depends on it is.
- A recording, like any span, doesn't include its last time, so the playhead stops a millisecond
  before it. A load that starts at that very time isn't on the chart or in the peak, unless "Ask
  earlier?" or a fix moves it.
- Sizes are shown rounded, in powers of 1,024. Point at the total, or tab to it, for its exact
  bytes.
- A name that doesn't fit on its line loses its beginning, and pointing at it gives all of it. So
  does a fix's target, of any sort. Headings and sentences wrap instead.
- Nothing is saved, so a reload goes back to the sample, with no fixes.

## A recording

It's one JSON object. Times are whole milliseconds, and distances are meters, with x to the east and
y to the north. A field marked ? may be left out.

| In | Fields |
|-|-|
| The recording | `name`?, `budget`? in bytes, `route`, `assets` |
| Each point of `route` | `time`, `x`, `y`, and `facing`? in degrees counterclockwise from the east. Without that, the camera looks the way that it's going |
| Each of `assets` | `name`, `bytes`, `kind`?, `needs`? as a list of names, `loads`?, `visible`? as a list of `[from, to]`, `place`? |
| Each of `loads` | `requested`, `started`?, `loaded`?, `dropped`? |
| `place` | `x`, `y`, and `width`?, `depth`? and `height`?, which are otherwise 10 |

Leave out an event that never happened, and give a canceled request a `dropped`. Record `started` if
you can, since without it time in the queue can't be told from loading. Only an asset with a `place`
is on the plan and in the camera's view.

A file is refused, with the reason, if a field is unknown, missing or out of range. So is one with
an empty route, no time passing, two assets of one name, a need that isn't there, a loop of needs,
times out of order, an asset that's requested again before it's dropped, or sizes that add up to
more than an exabyte. For a loop of more than ten assets, the reason names the first ten, and says
how many it has.

## Limits

- **A long chain of dependencies is slow to open,** since the page keeps each asset's whole set of
  them. In Chromium, 10,500 assets in a shallow graph opened in 0.3 s. A chain of 3,000 took 10 s
  with each asset in view, and a chain of 10,000 took at least 31 s and 4 GB.
- **A long route with a point for every frame is slow to move through,** so thin it. With no GPU, a
  step of the playhead took 0.35 s on an hour's route, and 3 s on one of four hours. With 40,000
  late arrivals, it takes over half a second.
- **Terrain that has a `place` takes every click on the plan over it,** so those can't go to the
  route.
- **A camera that starts at rest with no `facing` looks east until it moves,** so the sketch can
  miss a late asset.
- **Straight after a fix's target is picked, typing goes into the old label,** and finds nothing.
  Leave the field and come back to search again.

On a 15 km drive with 10,000 assets, 37,000 loads and 1,000 late arrivals, a change of amount showed
in 0.1 s, and Fit took 0.6 s. With ten fixes that each covered everything, Fit took 2 s, and beside
one that dropped everything sooner, about 1 s.

## The code

Under site/src, rules/ has the analysis and its claims, files/ reads and writes files, and sample/
has the toy streamer that records the sample. drawing/ has geometry and wording, state/ has the
page's vars, and views/ has its markup. files/meaning.stet says what a file means, for the reader's
claims, so keep it apart from the reader's code.

It uses Stet's look, data_table, zoomable, gestures, code_view, uploads, icons, dialog, tabs,
combobox, tooltips, shortcuts, and the divider of panes. It leaves these parts:

- **data_table and zoomable for the lifelines,** which are a drawing that zooms along one axis while
  its names stay still. They use gestures and a long list.
- **data_table's empty state in the Fixes tab,** whose picture left no room for "All are cured."
- **Panes,** since on a small screen the panels have to become one scrolling column.
- **tree_view,** since dependencies are shared, and a tree would repeat them. They're a flat list.
  So are the targets, which go by their counts and not by their folders.
- **range_slider,** since its two thumbs can't choose 20 ms out of ten minutes.
- **toasts,** since the reason that a file was refused should stay while it's being mended.
