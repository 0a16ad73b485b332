const looking_east = Pose { point: Point { x: 0.0, y: 0.0 }, facing: 0.0 }

fn box_at(x: F64, y: F64) -> Place { Place { x, y, width: 20.0, depth: 20.0, height: 25.0 } }

test "a box that's ahead and to the north is on the left, and shows its south and west walls" {
  facing = walls(looking_east, box_at(110.0, 30.0)).filter(wall => wall.faces_camera)
  expect facing.map(wall => wall.side) == [0, 3]
  expect facing[1].outline == "M120 160L160 160L160 110L120 110Z"
}

test "what's behind the camera isn't drawn, and what's beside it is cut off" {
  expect walls(looking_east, box_at(-50.0, 0.0)).is_empty()
  expect trail(looking_east, [Point { x: -9.0, y: 0.0 }, Point { x: 100.0, y: 0.0 }])
    == "M200 1150L200 160"
}
