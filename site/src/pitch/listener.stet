// Listens to what really comes out of the synthesizer, for as long as there's any sound.
import ../audio/pitch_finder { Heard }
import ../audio/speaker { Levels, Speaker }
import ../keys/player

pub var heard = Heard.silence
pub var levels: Levels? = none

task listen {
  loop {
    await until not player.down.is_empty()
    loop {
      // Finding the pitch takes more work than the levels do, so it's done less often.
      for _ in 0..3 {
        await sleep(35ms)
        @levels = Speaker.levels()
      }

      @heard = find_pitch()
      if @heard == :silence and player.down.is_empty() { break }
    }

    @levels = none
  }
}

fn find_pitch() -> Heard {
  sound = Speaker.recent_sound() else return :silence
  pitch_finder.listen(sound.samples, sound.sample_rate)
}
