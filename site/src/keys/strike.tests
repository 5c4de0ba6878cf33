import ../audio/recording { block }

test "a strike's envelope keeps step with the synthesizer's, whenever its key comes up" {
  touch = Touch.all[each(0..Touch.all.size)]
  held_blocks = each(0, 3, 15, 30, 150)
  pressed = Clock.monotonic()
  strike = Strike { note: 60, touch, pressed, held: Duration.from_ms(held_blocks * 8 / 3) }
  var played = Envelope(touch)
  for blocks in 0..=600 {
    if blocks == held_blocks { played.release() }

    // Fifteen blocks are a whole number of hundredths.
    if blocks >= held_blocks and blocks % 15 == 0 {
      followed = strike.envelope(pressed + Duration.from_ms(blocks * 8 / 3))
      expect followed.level.is_near(played.level, 0.001) and followed.age.is_near(played.age, 1e-9)
    }

    played.advance(block)
  }
}
