import ./fixtures { Sketch, during, from_sketches, last_sketched, load, make, slow_is_ready }

test "a building waits for its material's texture, and goes when that does" {
  texture = make([load(0, 10, 50, 80)])
  material = make([load(0, 0, 5, 100)], needs: [0])
  building = make([load(0, 5, 20, 100)], visible: [(30, 90)], needs: [1])
  catalog = Catalog([texture, material, building])
  expect catalog.ready[2] == during([(50, 80)])
  expect catalog.in_use[0] == during([(30, 90)])
}

test "a texture is ready without the building that needs it" {
  catalog = Catalog([make([load(0, 0, 5, 9)]), make([], needs: [0])])
  expect catalog.ready[0] == during([(5, 9)]) and catalog.ready[1].is_empty()
}

test "readiness matches following each dependency by hand" (sketches: List<Sketch>) {
  catalog = Catalog(from_sketches(sketches))
  for id, ready in catalog.ready {
    for time in 0..=last_sketched {
      expect ready.has(time) == slow_is_ready(catalog.assets, id, time)
    }
  }
}
