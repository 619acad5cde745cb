test "a seed always gives the same street, and the next seed gives another" (
  route: Route,
  seed: u16,
) {
  expect Street(route, seed) == Street(route, seed)
  expect Street(route, seed).hazards != Street(route, Int(seed) + 1).hazards
}

test "a street is level at both ends, and ends well below its start" (route: Route, seed: u16) {
  street = Street(route, seed)
  expect street.slope_at(0.0) == 0.0 and street.slope_at(route.length) == 0.0
  expect street.point_at(0.0) == Point(0.0, 0.0)
  expect street.point_at(route.length).y > 3.0
  expect street.slopes.all(slope => -0.07 <= slope <= route.steepest)
}

test "every street has all three hazards, with room between them" (route: Route, seed: u16) {
  hazards = Street(route, seed).hazards
  for kind in HazardKind.all { expect hazards.any(hazard => hazard.kind == kind) }
  for i in 1..hazards.size { expect hazards[i].at - hazards[i - 1].at > 7.0 }
  expect hazards.all(hazard => 16.0 <= hazard.at <= route.length - 16.0)
}

test "the slope that tips the piano is that of the road that's drawn" (route: Route, seed: u16) {
  street = Street(route, seed)
  for meter in 0..route.length.to_int_clamped() {
    step = street.point_at(F64(meter) + 1.0) - street.point_at(F64(meter))
    expect ((step.y / step.x).atan() - street.slope_at(F64(meter) + 0.5)).abs() < 1e-9
  }
}
