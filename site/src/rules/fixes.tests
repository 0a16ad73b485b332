import ./fixtures { make }

// The house is seen. It shares its brick with the cellar, which isn't.
fn town() -> Catalog {
  Catalog([
    Asset { ..make([]), name: "brick", kind: "texture" },
    Asset { ..make([]), name: "moss" },
    Asset { ..make([], visible: [(10, 20)], needs: [0]), name: "town/house" },
    Asset { ..make([], needs: [0, 1]), name: "cellar", kind: "interior" },
  ])
}

fn given(fixes: [Fix]) -> List<(Int, Int, Bool)> {
  treatments(town(), fixes).map(it => (Int(it.earlier), Int(it.keep), it.is_skipped))
}

test "an asset gets the largest amount of each action, and not the sum" {
  fixes = [
    Fix { target: :folder("town"), action: :earlier, amount: 300 },
    Fix { target: :kind("texture"), action: :earlier, amount: 200 },
    Fix { target: :asset("cellar"), action: :keep, amount: 50 },
    Fix { target: :asset("moss"), action: :keep, amount: 70 },
  ]
  expect given(fixes) == [(300, 50, false), (0, 70, false), (300, 0, false), (0, 50, false)]
}

test "a skip leaves alone what's needed in view, and outranks a fix before it or after it" {
  fixes = [
    Fix { target: :everything, action: :earlier, amount: 5 },
    Fix { target: :kind("interior"), action: :skip, amount: 99 },
    Fix { target: :everything, action: :keep, amount: 7 },
  ]
  expect given(fixes) == [(5, 7, false), (0, 0, true), (5, 7, false), (0, 0, true)]
  expect count_skipped(town(), :kind("interior")) == 2
  expect count_skipped(town(), :folder("town")) == 0
}

test "being kept by more than 0 outranks dropping sooner, and so does a skip, in either order" {
  fixes = [
    Fix { target: :everything, action: :sooner, amount: 40 },
    Fix { target: :asset("cellar"), action: :sooner, amount: 60 },
    Fix { target: :kind("texture"), action: :keep, amount: 1 },
    Fix { target: :folder("town"), action: :keep, amount: 0 },
    Fix { target: :asset("moss"), action: :skip },
  ]
  expect treatments(town(), fixes).map(it => it.sooner) == [0, 0, 40, 60]
  expect treatments(town(), fixes.reversed()) == treatments(town(), fixes)
}

test "a fix whose target isn't there does nothing" {
  fixes = Action.all.map(action => Fix { target: :folder("cellar"), action, amount: 5 })
  expect treatments(town(), fixes) == List.filled(4, Treatment {})
  expect given([]) == List.filled(4, (0, 0, false))
}
