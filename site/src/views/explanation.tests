import test_tabs { BrowserTab, css }
import ../files/format { AssetEntry }
import ../testing/recordings { asset, house, minute_of, with_loads, with_needs }
import ../testing/steps { choose_recording, open_with, said }
import ../testing/village {
  inn_dropped_in_its_wait, inn_requested_late, tower_never_started, village,
}

with test_tabs

test "the inn's wait is put down to the queue, and to the crypt that was in it" {
  tab = open_with(village)
  tab.click("inn at 3.000 s")
  expect said(tab, ".explanation header > :not(button)") == "inn | Stuck in the queue"
  expect said(tab, ".explanation .story")
    == "Needed at 3.000 s, and appeared 500 ms later. It needs brick, which was requested "
      + "2 s ahead and loads in 1.5 s, but waited 1 s in the queue. Loading at once would have left 500 ms to spare."
  expect said(tab, ".explanation .advice")
    == "Request brick 500 ms earlier. That's 2.5 s ahead of the need, at 0.500 s, "
      + "with the camera 95 m away in place of 85 m."
  expect said(tab, ".explanation .outcome") == "500 ms late | in time | in time"
  expect said(tab, ".explanation .rivals li > *") == "crypt | never seen | 1 s"
}

// The replays run from 0.5 s to 3.5 s, so a second is a third of their width.
test "the replays draw the load where it would have been" {
  tab = open_with(village)
  tab.click("inn at 3.000 s")
  paths = [1, 2, 3].map(
    row => tab.attribute(css(".replays svg:nth-of-type({row}) .loading"), "d") else ""
  )
  expect paths.join(" ") == "M500 9H1000 M166.7 9H666.7 M333.3 9H833.3"
  expect tab.attribute(css(".replays svg:nth-of-type(1) .queued"), "d") == "M166.7 9H500"
  expect tab.attribute(css(".replays svg:nth-of-type(1) .needed"), "d") == "M833.3 0V18"
}

test "the tower also queued, but an empty queue wouldn't have saved it" {
  tab = open_with(village)
  expect said(tab, ".explanation .story")
    == "Needed at 5.000 s, and appeared 1.2 s later. It was requested only 200 ms ahead "
      + "and loads in 1.2 s, so even with no queue it would have been 1 s late."
  expect said(tab, ".explanation .outcome") == "1.2 s late | 1 s late | in time"
}

test "the well was dropped, and never made it back into view" {
  tab = open_with(village)
  tab.click("well at 7.100 s")
  expect said(tab, ".explanation .story")
    == "Needed at 7.100 s, and missing for all of the 200 ms that it had left in view. "
      + "It was dropped only 1.6 s before it was needed. Keeping it would have saved loading it again."
  expect said(tab, ".explanation .advice strong")
    == "Keep it in memory, or request it 300 ms earlier."
}

test "a late request takes the blame from the queue, and the queued part is still listed" {
  tab = open_with(inn_requested_late)
  tab.click("inn at 3.000 s")
  expect said(tab, ".explanation header > :not(button)") == "inn | Requested too late"
  expect said(tab, ".explanation .other-delays li > *")
    == "brick | Stuck in the queue | 500 ms late"

  // The inn alone, 200 ms earlier, would still wait for its brick. The table gives the larger.
  expect said(tab, ".explanation .advice strong")
    == "Request it 200 ms earlier. | Also request brick 500 ms earlier."
  expect said(tab, ".explanation .outcome") == "200 ms late | 200 ms late | in time"
  expect tab.texts(css(".arrivals tbody tr:has(.row-link)"))[0]
    == "3.000 s inn Request 500 ms 500 ms"
}

test "several other missing parts are advised on together, by the one that came last" {
  tab = open_with(with_needs(inn_requested_late, "inn", ["brick", "cart"]))
  tab.click("inn at 3.000 s")
  expect said(tab, ".explanation .advice strong")
    == "Request it 200 ms earlier. | Also request the 2 other missing parts 600 ms earlier."
  expect said(tab, ".explanation .other-delays .quiet") == "600 ms late | 500 ms late"
}

test "a request that never finished gets a count of its own, and no advice" {
  tab = open_with(village)
  expect not tab.has_text(css(".cause-counts"), "Never finished")
    and said(tab, ".explanation .advice") != ""
  choose_recording(tab, "cut.json", tower_never_started)
  expect tab.is_visible("Never finished: 1")
    and said(tab, ".explanation header > :not(button)") == "tower | Never finished"
  expect said(tab, ".explanation .advice") == "" and tab.is_visible("unknown")
}

test "a request that was canceled and made again is advised on by the one that finished" {
  tab = open_with(with_loads(village, "tower", ["4800/-/-/5100", "5200/-/6200/-"]))
  expect said(tab, ".explanation header > :not(button)") == "tower | Never finished"
  expect said(tab, ".explanation .story")
    .ends_with("The request that did finish was made at 5.200 s.")
  expect said(tab, ".explanation .advice strong") == "Request it 1.2 s earlier."
  expect not tab.is_visible("unknown")
}

test "a part that's dropped partway through a wait is named, and the advice is to keep it" {
  tab = open_with(inn_dropped_in_its_wait)
  expect said(tab, ".explanation .story")
    .starts_with("Needed at 3.000 s, and appeared 2.8 s later.")
  expect said(tab, ".explanation .advice strong")
    == "Request brick 500 ms earlier. | Also keep inn in memory, since it was dropped during the wait."
  expect said(tab, ".explanation .setbacks li > *") == "inn | at 3.200 s, for 2.6 s of it"
}

// The cart is there when the tower is needed, but goes at 5.5 s, and the crypt at 5.1 s.
test "several parts that are dropped during a wait are listed in order, and advised on together" {
  var changed = with_needs(village, "tower", ["cart", "crypt"])
  changed = with_loads(changed, "cart", ["2500/3500/3600/5500"])
  changed = with_loads(changed, "crypt", ["900/1000/2000/5100", "5200/-/5300/-"])
  tab = open_with(changed)
  expect said(tab, ".explanation .setbacks li > *")
    == "crypt | at 5.100 s, for 200 ms of it | cart | at 5.500 s, for 4.5 s of it"
  expect said(tab, ".explanation .advice strong")
    == "Request it 1.2 s earlier. | Also keep the 2 parts that were dropped during the wait in memory."
}

test "a wait that's cut off is timed to the recording's end" {
  tab = open_with(with_loads(tower_never_started, "well", ["0/0/0/5500", "7000/7000/-/-"]))
  expect said(tab, ".explanation .rivals li > *") == "well | 3 s"
}

test "a part that's dropped twice during a wait is listed twice, and advised on once" {
  tab = open_with(with_loads(village, "inn", ["500/500/1000/3100", "3100/-/3200/3300"]))
  expect said(tab, ".explanation .setbacks .quiet")
    == "at 3.100 s, for 100 ms of it | at 3.300 s, for 2.7 s of it"
  expect said(tab, ".explanation .advice")
    .ends_with("Also keep inn in memory, since it was dropped during the wait.")
}

fn bars(tab: BrowserTab) -> Text { said(tab, ".explanation .replays > .quiet") }

test "a load with no recorded start is timed from its request, and isn't replayed with no queue" {
  tab = open_with(minute_of([house(["8000/-/10500/-"])]))
  expect said(tab, ".explanation header > :not(button)") == "house | Requested too late"
  expect said(tab, ".explanation .story")
    == "Needed at 10.000 s, and appeared 500 ms later. It was requested 2 s ahead, and took 2.5 s "
      + "from request to loaded. Its start wasn't recorded, so some of that may have been in the queue."
  expect said(tab, ".explanation .advice strong") == "Request it 500 ms earlier."
  expect bars(tab) == "As recorded | Asked in time"
  expect said(tab, ".explanation .outcome") == "500 ms late | in time"
}

test "a start that equals the request is a recorded one" {
  tab = open_with(minute_of([house(["8000/8000/10500/-"])]))
  expect said(tab, ".explanation .story")
    == "Needed at 10.000 s, and appeared 500 ms later. It was requested only 2 s ahead "
      + "and loads in 2.5 s, so even with no queue it would have been 500 ms late."
  expect bars(tab) == "As recorded | With no queue | Asked in time"
}

test "the queue isn't suggested for a request that came after the need" {
  tab = open_with(minute_of([house(["10200/-/10500/-"])]))
  expect said(tab, ".explanation .story")
    == "Needed at 10.000 s, and appeared 500 ms later. It wasn't requested until 200 ms after it was needed."
  expect bars(tab) == "As recorded | Asked in time"
}

// The inn's brick waits from 1 s until 2 s, which is when the crypt is loaded.
test "a load with no recorded start may have spent less of another's wait loading" {
  tab = open_with(with_loads(village, "crypt", ["900/-/2000/8000"]))
  tab.click("inn at 3.000 s")
  expect said(tab, ".explanation .rivals li > *") == "crypt | never seen | up to 1 s"
}

test "a request that was canceled just before the need is named, whether or not another came" {
  canceled = "5000/9000/-/9800"
  named = "A request made at 5.000 s was canceled at 9.800 s, and letting it finish might have been enough."
  tab = open_with(minute_of([house([canceled, "10000/10000/11000/-"])]))
  expect said(tab, ".explanation header > :not(button)") == "house | Requested too late"
  expect said(tab, ".explanation .story")
    == "Needed at 10.000 s, and appeared 1 s later. It wasn't requested again until the moment that it was needed. {named}"
  expect said(tab, ".explanation .advice strong") == "Request it 1 s earlier."
  choose_recording(tab, "once.json", minute_of([house([canceled])]))
  expect said(tab, ".explanation header > :not(button)") == "house | Requested too late"
  expect said(tab, ".explanation .story")
    .ends_with("It was never loaded, and had no request open then or later. {named}")
  expect said(tab, ".explanation .advice") == "" and tab.is_visible("unknown")
}

test "a cancel is named up to the last millisecond of Too soon, and follows a change of it" {
  next = "8000/10000/10500/-"
  queued = "Needed at 10.000 s, and appeared 500 ms later. It was requested 2 s ahead and loads in 500 ms, "
    + "but waited 2 s in the queue. Loading at once would have left 1.5 s to spare."
  tab = open_with(minute_of([house(["1000/-/-/5000", next])]))
  expect said(tab, ".explanation header > :not(button)") == "house | Stuck in the queue"
  expect said(tab, ".explanation .story")
    == "{queued} A request made at 1.000 s was canceled at 5.000 s, and letting it finish might have been enough."
  choose_recording(tab, "sooner.json", minute_of([house(["1000/-/-/4999", next])]))
  expect said(tab, ".explanation .story") == queued
  tab.type("Too soon:", "10 s")
  expect said(tab, ".explanation .story").contains("canceled at 4.999 s")
}

// The rocks load one after another while the house waits, and take 100 ms, 200 ms and so on.
test "the five that loaded for longest during a wait are listed, and the rest are counted" {
  var assets: List<AssetEntry> = [house(["8000/10800/11000/-"])], started = 8000
  for number in 1..=7 {
    assets.push(asset("rock{number}", ["8000/{started}/{started + number * 100}/-"]))
    started += number * 100
  }

  tab = open_with(minute_of(assets))
  expect said(tab, ".explanation header > :not(button)") == "house | Stuck in the queue"
  expect said(tab, ".explanation h3") == "Loading while it waited"
  expect tab.texts(css(".rivals li")) == [
    "rock7 never seen 700 ms",
    "rock6 never seen 600 ms",
    "rock5 never seen 500 ms",
    "rock4 never seen 400 ms",
    "rock3 never seen 300 ms",
    "and 2 more",
  ]
}

test "a house and its door that were never requested have a cause, and nothing to measure" {
  tab = open_with(minute_of([house([], needs: ["door"]), asset("door", [])]))
  expect said(tab, ".explanation header > :not(button)") == "house | Requested too late"
  expect said(tab, ".arrivals tbody tr:has(.row-link)") == "10.000 s house Request 10 s unknown"
  expect said(tab, ".explanation h3") == "Also missing"
  expect said(tab, ".other-delays li > *") == "door | Requested too late | didn't load"
  tab.click(css(".other-delays .asset-link"))
  expect said(tab, ".summary") == "1.0 MiB asset. First needed at 10.000 s, and for 10 s in all."
  expect said(tab, ".asset-details .loads li") == "It was never requested."
  tab.click("Ask earlier?")
  expect said(tab, ".trial") == "No late arrival has a finished load to measure."
}
