// A speaker for page tests, which plays the real synthesizer without a browser.
import ./pitch_finder { window_size }
import ./recording { record, sample_rate }
import ./speaker { Levels, Sound, Speaker }
import ./synth { Message, Synth }

pub shared type FakeSpeaker { synth: Synth }

pub fn FakeSpeaker.new() -> FakeSpeaker { FakeSpeaker { synth: Synth(sample_rate) } }

pub FakeSpeaker is Speaker {
  fn send(edit self, message: Message) { @synth.receive(message) }
  fn levels(self) -> Levels? { Levels { hertz_per_bin: 10.0, amplitudes: [0.0] } }

  // The sound moves on by one window each time that it's asked for.
  fn recent_sound(edit self) -> Sound? {
    Sound { samples: record(edit @synth, F64(window_size) / sample_rate), sample_rate }
  }
}
