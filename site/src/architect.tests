import ./sounding { nearest_land }

pub fn course_of(hole: Hole) -> Course { lay_out(hole) else panic("hole {hole} has no layout") }

test "the flag stands close to the shore, where the first six balls can't go" {
  laid = course_of(each(1, 2, 3, 500, course.last_hole))
  expect nearest_land(laid.flag(), radius_at(7)) is none
  expect nearest_land(laid.flag(), radius_at(5)) is not none
  expect laid.legs.last()?.mark == laid.flag()
}

test "each leg begins where the last one ended" {
  laid = course_of(each(1, 4))
  var from = laid.tee()
  for leg in laid.legs {
    expect leg.corners.first() == from and leg.corners.last() == leg.mark
    from = leg.mark
  }
}

test "a layout is refused if its way crosses land" {
  laid = course_of(1)
  var legs = copy laid.legs
  expect Course.checked(1, laid.tee(), legs) is not none
  legs[3].corners.insert(1, Point { x: laid.tee().x, y: -open_ocean })
  expect Course.checked(1, laid.tee(), legs) is none
}

test "the first hole ends in a pool, with land on most sides" {
  flag = course_of(1).flag()
  expect Chart(flag, 3, 50).shelter(flag, 5.0 * F64(radius_at(7))) >= 0.75
}

// Scorecards and addresses name a hole by its number alone. These are from the first release.
test "each hole is where it has always been" {
  (hole, tee, flag) = each(
    (1, (134_217_728, 12_248_694), (134_372_608, 9_729_280)),
    (21, (479_828_377, 21_407_782), (478_784_256, 19_337_984)),
    (500, (8_506_048_512, 14_272_099), (8_505_165_056, 11_724_544)),
    (999, (16_887_945_625, 9_507_218), (16_888_972_032, 8_780_032)),
  )
  laid = course_of(hole)
  expect (laid.tee().x, laid.tee().y) == tee and (laid.flag().x, laid.flag().y) == flag
}
