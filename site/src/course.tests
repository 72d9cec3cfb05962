import ./roll { off_shore }

fn legs_to(flag: Point) -> List<Leg> { List.filled(8, Leg { corners: [flag], mark: flag }) }

test "a tee is accepted only if the first ball fits on it" {
  (stage, is_accepted) = each((0, true), (1, false))
  tee = off_shore(0, radius_at(stage)).end()
  expect (Course.checked(1, tee, legs_to(tee)) is not none) == is_accepted
}

test "a flag is accepted only if the last ball can get to it" {
  (stage, is_accepted) = each((7, true), (8, false))
  (tee, flag) = (off_shore(0, radius_at(0)).end(), off_shore(0, radius_at(stage)).end())
  made = Course.checked(1, tee, legs_to(flag))
  expect made?.flag() == if is_accepted { some(flag) } else { none }
}

test "a layout is refused if it's a leg short, or its last mark isn't the flag" {
  tee = off_shore(0, radius_at(0)).end()
  var legs = legs_to(tee)
  expect Course.checked(1, tee, legs[1..].list()) is none
  legs[7].mark.y += 1
  expect Course.checked(1, tee, legs) is none
}
