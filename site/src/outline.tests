test "more water always stands higher, and never reaches the rim" (
  shape: Shape,
  less: Water,
  more: Water,
) {
  outline = of(shape)
  expect (outline.surface(less).height < outline.surface(more).height) == (less < more)
  expect outline.bottom().height <= outline.surface(more).height < outline.rim().height
}

test "a cone holds an eighth of its water in its lower half" {
  cone = bowl(0, [(0, 0), (30, 40), (60, 80)])
  expect cone.surface(brim / 8).height.is_near(cone.surface(brim).height / 2.0, 0.3)
}
