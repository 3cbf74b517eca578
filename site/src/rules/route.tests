import ./samples { at }

test "a line is walked at three meters a second" {
  var route = Route(at(9000, 90))
  route.head_for(at(6000, 90), 300)
  expect route.ticks() == 30
  expect route.after(10) == at(8000, 90)
  expect route.after(200) == at(6000, 90)
}

test "a line ends when the music does" {
  var route = Route(at(9000, 90))
  route.head_for(at(3000, 90), 20)
  route.pause(5, 20)
  expect route.ticks() == 20 and route.tip() == at(7000, 90)
}

test "a line across the middle goes round the organ, by the shorter way" {
  var route = Route(at(3000, 90))
  route.head_for(at(3000, 260), 300)
  expect route.tip().distance_to(at(3000, 260)) < stride
  expect route.spots.all(spot => spot.radius > organ_radius and 9000 <= spot.angle <= 26_000)
}

test "any spot can be reached from any other" (start: Spot, target: Spot) {
  var route = Route(start)
  route.head_for(target, longest_tune)
  expect route.tip().distance_to(nearest_walkable(target)) < stride
}

test "a pause takes time and goes nowhere" {
  var route = Route(at(9000, 90))
  route.pause(6, 300)
  route.head_for(at(8000, 90), 300)
  expect route.after(6) == at(9000, 90) and route.ticks() == 16
}

test "a line can be cut at the step nearest to a spot" {
  var route = Route(at(9000, 90))
  route.head_for(at(3000, 90), 300)
  expect route.step_near(at(7020, 91), 300) == 20
  expect route.step_near(at(7020, 91), 300, from: 40) is none
  expect route.step_near(at(7000, 120), 300) is none
  route.cut_to(20)
  expect route.tip() == at(7000, 90)
}

test "steering goes on from the last step that moved, and at first toward the organ" {
  var route = Route(at(9000, 90))
  route.steer(0.0, 50, 300)
  route.pause(4, 300)
  route.steer(90.0, 30, 300)
  expect route.ticks() == 84 and route.tip().distance_to(Spot { radius: 5000, angle: 5313 }) < 20
}
