test "a pose comes to rest within two seconds, on a slow screen or a fast one" {
  rate = each(20, 144)
  goal = Pose { toward: Point { x: -480.0, y: 33.3 }, glows: [0.0, 1.0], wound: 1.0, fan: 1.0 }
  var pose = Pose { glows: [1.0, 0.0, 0.0] }
  for _ in 0..2 * rate { pose = pose.eased(goal, 1.0 / F64(rate)) }
  expect pose == goal
}
