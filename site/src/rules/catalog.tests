import ./fixtures { Sketch, during, from_sketches, last_sketched, load, make, slow_is_ready }

test "a building waits for its material's texture, and goes when that does" {
  texture = make([load(0, 10, 50, 80)])
  material = make([load(0, 0, 5, 100)], needs: [0])
  building = make([load(0, 5, 20, 100)], visible: [(30, 90)], needs: [1])
  catalog = Catalog([texture, material, building])
  expect catalog.ready[2] == during([(50, 80)])
  expect catalog.in_use[0] == during([(30, 90)])
  expect catalog.on_screen == List.filled(3, during([(50, 80)]))
}

test "a texture is on screen with each building that is, and not with one that's missing" {
  texture = make([load(0, 0, 5, 100)])
  inn = make([load(0, 0, 5, 100)], visible: [(10, 20)], needs: [0])
  barn = make([load(0, 0, 45, 100)], visible: [(30, 50)], needs: [0])
  expect Catalog([texture, inn, barn]).on_screen
    == [during([(10, 20), (45, 50)]), during([(10, 20)]), during([(45, 50)])]
}

test "a texture is ready without the building that needs it" {
  catalog = Catalog([make([load(0, 0, 5, 9)]), make([], needs: [0])])
  expect catalog.ready[0] == during([(5, 9)]) and catalog.ready[1].is_empty()
}

test "readiness matches following each dependency by hand" (sketches: List<Sketch>) {
  catalog = Catalog(from_sketches(sketches))
  for id, ready in catalog.ready {
    for time in 0..=last_sketched {
      expect ready.has(time) == slow_is_ready(catalog.assets, id, time)
    }
  }
}
