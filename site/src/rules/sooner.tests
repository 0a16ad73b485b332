import ./fixtures { load, make }
import ./spans { Ms }

const dropped_and_back = [load(0, 0, 1, 90), load(120, 125, 130, 200)]

fn safe_of_60(loads: [Load], visible: [(Ms, Ms)]) -> Amount {
  safe_amount(Catalog([make(loads, visible: visible)]), 0, 60)
}

test "the amount is that of the drop that comes soonest after the asset was on screen" {
  expect safe_of_60(dropped_and_back, [(10, 20), (70, 71), (100, 135)]) == 19
  expect safe_of_60(dropped_and_back, [(10, 20), (100, 195)]) == 5
  expect safe_of_60(dropped_and_back, [(80, 150)]) == 0
  expect safe_of_60(dropped_and_back, [(10, 20)]) == 60
}

test "a brief load that was never on screen sets no limit, however recently another was" {
  loads = [load(0, 0, 1, 90), load(90, 90, 91, 95)]
  expect safe_of_60(loads, [(10, 40)]) == 50
  expect safe_of_60([load(0, 0, 50, 60)], [(10, 50)]) == 60
}

test "nor does a cancel, or a load that's never dropped" {
  loads = [load(0, 5, 40, 40), Load { ..load(50, 50, 60, 100), is_never_dropped: true }]
  expect safe_of_60(loads, [(0, 99)]) == 60
}
