import ./samples { at, first_try, gripping, loose }

test "a line is walked at three meters a second" {
  var route = Route(at(9000, 90))
  route.head_for(at(6000, 90), 300)
  expect route.ticks() == 30
  expect route.after(10) == at(8000, 90)
  expect route.after(200) == at(6000, 90)
}

test "a line ends when the music does" {
  var route = Route(at(9000, 90))
  route.head_for(at(3000, 90), 20)
  route.wait(5, loose, 20)
  expect route.ticks() == 20 and route.tip() == at(7000, 90)
}

test "a line across the middle goes round the organ, by the shorter way" {
  var route = Route(at(3000, 90))
  route.head_for(at(3000, 260), 300)
  expect route.tip().distance_to(at(3000, 260)) < stride
  expect route.spots.all(spot => spot.radius > organ_radius and 9000 <= spot.angle <= 26_000)
}

test "any spot can be reached from any other" (start: Spot, target: Spot) {
  var route = Route(start)
  route.head_for(target, longest_tune)
  expect route.tip().distance_to(nearest_walkable(target)) < stride
}

test "a wait takes time and goes nowhere" {
  var route = Route(at(9000, 90))
  route.wait(6, loose, 300)
  route.head_for(at(8000, 90), 300)
  expect route.after(6) == at(9000, 90) and route.ticks() == 16
}

test "a line can be cut at the step nearest to a spot" {
  var route = Route(at(9000, 90))
  route.head_for(at(3000, 90), 300)
  expect route.step_near(at(7020, 91), 300) == 20
  expect route.step_near(at(7020, 91), 300, from: 40) is none
  expect route.step_near(at(7000, 120), 300) is none
  route.cut_to(20)
  expect route.tip() == at(7000, 90)
}

test "steering goes on from the last step that moved, and at first toward the organ" {
  var route = Route(at(9000, 90))
  route.steer(0.0, 50, 300)
  route.wait(4, loose, 300)
  route.steer(90.0, 30, 300)
  expect route.ticks() == 84 and route.tip().distance_to(Spot { radius: 5000, angle: 5313 }) < 20
}

test "a wait on a gripping ring is an arc, which may outrun a stride, and can be cut like the rest" {
  var route = Route(at(4000, 90))
  route.wait(6, gripping, 300)
  expect route.ticks() == 6 and route.tip() == at(4000, 108)
  expect route.after(0).distance_to(route.after(1)) > 2 * stride

  route.head_for(at(3000, 108), 300)
  expect route.ticks() == 16 and not route.is_at_tip(6)
  expect route.step_near(at(4050, 99), 300) == 3
  route.cut_to(3)
  expect route.tip() == at(4000, 99) and route.is_at_tip(0)
}

test "a Wait on a border goes with the ring inside it, and one on the boardwalk goes nowhere" {
  (number, radius, angle) = each((2, 4000, 9000 - 1404), (2, 4001, 9000), (5, 9300, 9000))
  round = first_try(number)
  var route = Route(at(radius, 90))
  route.wait(6, round.carousel, round.music)
  expect route.ticks() == 6 and route.tip() == Spot { radius, angle }
}

test "steering goes on the way that an arc was heading" {
  var route = Route(at(7300, 84))
  route.wait(6, gripping, 300)
  route.steer(0.0, 10, 300)
  expect (route.tip().point() - Point { x: -1000.0, y: 7309.0 }).length() < 10.0
}

test "a stride that happens to keep pace with a gripping ring is still a stride" {
  var route = Route(at(innermost, 0))
  route.head_for(at(innermost, 90), 3)
  in_step = Carousel { ..gripping, inner: stride_round_organ }
  expect route.tip() == in_step.carry(route.start(), ticks: 3) and not route.is_at_tip(2)
}
