import random
import test_tabs { css, open_tab, wait }
import ../lessons { Lesson }
import ../rules/random_system
import ../rules/system { System }
import ./orrery { Orrery }

// Turns a system, and returns the widest gap between any label and its own globe. A label
// is taken to be 8 wide for each character and 15 high, or a sixth less for a moon of a moon.
fn expect_clear(system: System, frames: Int) -> F64 {
  var model = Orrery(system), furthest = 0.0
  for _ in 0..frames {
    places = model.places(system)
    middles = arrange(places)
    halves = places.map(place => {
      scale = if place.body.rank == :moonlet { 11.0 / 13.0 } else { 1.0 }
      Point { x: 4.0 * scale * F64(text(place.body).char_count()), y: 7.5 * scale }
    })

    for i, middle in middles {
      for j, place in places {
        globe = place.position()
        nearest = Point {
          x: globe.x.clamp(middle.x - halves[i].x, middle.x + halves[i].x),
          y: globe.y.clamp(middle.y - halves[i].y, middle.y + halves[i].y),
        }

        gap = nearest.distance_to(globe) - globe_radius(place.body.rank)
        if i == j { furthest = max(furthest, gap) }
        expect gap > 0.0
        expect i == j
          or (middle.x - middles[j].x).abs() > halves[i].x + halves[j].x
          or (middle.y - middles[j].y).abs() > halves[i].y + halves[j].y
      }
    }

    model.turn(system, 0.13)
  }

  furthest
}

test "as each lesson turns, its labels stay near their bodies and cover nothing" {
  set_time_limit(120s)

  // That's two planets' widths.
  expect expect_clear(Lesson.all[each(0..Lesson.all.size)].system(), 2000) < 56.0
}

test "nor do the labels of any six bodies cover anything" {
  set_time_limit(120s)
  var dice = random.new(1)
  for _ in 0..100 { _ = expect_clear(random_system.draw(edit dice, 6), 50) }
}

test "in the browser, the electric piano's and the gong's labels cover nothing" with test_tabs {
  set_time_limit(120s)
  tab = open_tab("/")
  tab.set_frame_rate(10)
  tab.type("Lesson", each("9. Electric piano", "10. Gong"))
  for _ in 0..20 {
    texts = tab.bounding_boxes(css(".orbiter text"))
    for i, box in texts {
      expect not (tab.bounding_boxes(css(".globe")) + texts[..i]).any(other => other.overlaps(box))
    }

    wait(300ms)
  }
}
