import ./samples { at, gripping, loose }

test "each ring carries its fixtures at its own speed" {
  expect loose.place(Fixture { ring: :inner, home: at(2900, 10) }, 30) == at(2900, 100)
  expect loose.place(Fixture { ring: :middle, home: at(5100, 10) }, 30) == at(5100, 310)
  expect loose.place(Fixture { ring: :outer, home: at(7300, 10) }, 30) == at(7300, 40)
}

test "to a rider, someone who stands still drifts backward" {
  expect loose.seen_from(:riding(:outer), at(9000, 90), 30) == at(9000, 60)
  expect loose.seen_from(:riding(:middle), at(9000, 90), 30) == at(9000, 150)
}

test "the rings reach from the organ to the rim" {
  expect ring_under(at(organ_radius - 1, 0)) is none
  expect ring_under(at(organ_radius, 0)) == Ring.inner
  expect ring_under(at(rim_radius, 0)) == Ring.outer
  expect ring_under(at(rim_radius + 1, 0)) is none
}

test "a place on a border belongs to the ring inside it" {
  expect ring_under(at(4000, 0)) == Ring.inner and ring_under(at(4001, 0)) == Ring.middle
  expect ring_under(at(6200, 0)) == Ring.middle and ring_under(at(6201, 0)) == Ring.outer
}

test "a ring that grips carries whoever stands on it, up to and including its outer edge" {
  (radius, degrees) = each((2100, 10), (4000, 10), (4001, 350), (6200, 350), (6201, 10))
  expect Carousel { ..loose, gripping: [:middle] }.carry(at(radius, 10), ticks: 10)
    == at(radius, degrees)
}

test "the boardwalk never grips" {
  expect gripping.carry(at(8400, 10)) == at(8400, 11)
  expect gripping.carry(at(8401, 10)) == at(8401, 10)
}
