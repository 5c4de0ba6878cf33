import ../rules/fraction { Fraction }
import ../rules/system { System }
import ./orrery { Orrery }

test "the dial winds through several turns, and answers at once after slipping at its end" {
  place = Orrery(System()).places(System())[0]
  var held = Grip(place, place.position())
  for stop in 1..=60 {
    held.move(place.center.toward(place.angle + F64(stop) * angle_per_stop, place.radius))
  }

  expect held.speed() == Fraction(16) and held.orbit() == place.body.orbit
  held.move(place.center.toward(held.angle - angle_per_stop, 9999.0))
  expect held.speed() == Fraction(15) and held.orbit() == widest_orbit
}
