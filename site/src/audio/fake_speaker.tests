// A speaker for page tests, which plays the real synthesizer without a browser.
import ../rules/notes
import ./pitch_finder { window_size }
import ./recording { record, sample_rate }
import ./speaker { Levels, Sound, Speaker }
import ./synth { Message, Synth }

// `played_until` is the time on the test's clock that the sound has reached.
pub shared type FakeSpeaker { synth: Synth, played_until: Moment }

pub fn FakeSpeaker.new() -> FakeSpeaker {
  FakeSpeaker { synth: Synth(sample_rate), played_until: Clock.now() }
}

// Plays the sound on until it's level with the clock, and for at least `seconds`.
fn FakeSpeaker.play_on(edit self, seconds: F64) -> List<F64> {
  passed = F64((Clock.now() - @played_until).ms()) / 1000.0
  @played_until = Clock.now()
  record(edit @synth, max(passed, seconds))
}

pub FakeSpeaker is Speaker {
  fn prepare(self) {}

  fn send(edit self, message: Message) {
    _ = @play_on(0.0)
    @synth.receive(message)
  }

  fn levels(self) -> Levels? { Levels { hertz_per_bin: 10.0, amplitudes: [0.0] } }

  fn recent_sound(edit self) -> Sound? {
    samples = @play_on(F64(window_size) / sample_rate)
    Sound { samples: samples[samples.size - window_size..], sample_rate }
  }
}

// Plays on for this many of the pitch finder's windows, and returns their samples.
pub fn listen_for(windows: Int) -> List<F64> {
  var samples = List<F64>()
  for _ in 0..windows {
    samples += Speaker.recent_sound()?.samples else panic("it's playing")
  }

  samples
}

// All that the speaker has been asked to play, as in "+C4 -C4".
pub fn played() -> Text {
  Speaker.send.calls
    .filter_map(call => match call.args.message {
      :press(hertz, _) => some("+{notes.name(notes.nearest(hertz).note)}")
      :release(hertz) => some("-{notes.name(notes.nearest(hertz).note)}")
      :load(_) => none
    })
    .join(" ")
}
