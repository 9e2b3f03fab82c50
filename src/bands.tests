import ./course

test "Two Slits is cut at its rails and its slits, and a closed slit is part of the wall" {
  expect down(course.two_slits.green()).map(band => band.end) == [2, 27, 36, 44, 53, 78, 80]
  expect down(course.two_slits.green(0)).map(band => band.end) == [2, 44, 53, 78, 80]
}

test "every band gets a pixel as soon as there are enough" {
  slits = down(course.two_slits.green())
  expect place(slits, 6, 80) is none
  expect place(slits, 7, 80) == [0, 1, 2, 3, 4, 5, 6, 7]
}
