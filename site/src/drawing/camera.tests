const crate = Solid { x: 100.0, length: 1200.0, width: 1000.0, height: 300.0 }

fn is_near(a: F64, b: F64) -> Bool { (a - b).abs() < 0.001 }

fn is_in_picture(camera: Camera, point: Point) -> Bool {
  (x, y) = camera.project(point)
  x.abs() <= picture_width / 2.0 and y.abs() <= picture_height / 2.0
}

test "from straight above, the picture is a floor plan" {
  camera = Camera { target: Point {}, yaw: 0.0, pitch: 90.0, scale: 0.5 }
  (x, y) = camera.project(Point { x: 400.0, y: 100.0, z: 900.0 })
  expect is_near(x, 200.0) and is_near(y, 50.0)
}

test "every corner of the subject is in the picture" {
  camera = framing(crate, each(0.0, 30.0, 60.0), each(15.0, 40.0, 90.0))
  corner = Point { x: each(100.0, 1300.0), y: each(0.0, 1000.0), z: each(0.0, 300.0) }
  expect is_in_picture(camera, corner)
}

test "a small subject stays in the picture while the camera pulls far back" {
  near = framing(crate, 30.0, 20.0)
  far = framing(Solid { length: 40_000.0, width: 20_000.0, height: 3000.0 }, 30.0, 30.0)
  expect is_in_picture(near.toward(far, F64(each(0..=10)) / 10.0), near.target)
  expect is_near(near.toward(far, 1.0).target.x, 20_000.0)
}

test "the camera can pan without zooming" {
  start = framing(crate, 30.0, 20.0)
  goal = Camera { ..start, target: Point {} }
  expect is_near(start.toward(goal, 0.5).target.x, 350.0)
}
