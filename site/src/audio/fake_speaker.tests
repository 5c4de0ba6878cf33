// A speaker for page tests, which plays the real synthesizer without a browser.
import ./recording { sample_rate }
import ./speaker { Speaker }
import ./synth { Message, Synth }

pub shared type FakeSpeaker { synth: Synth }

pub fn FakeSpeaker.new() -> FakeSpeaker { FakeSpeaker { synth: Synth(sample_rate) } }

pub FakeSpeaker is Speaker {
  fn send(edit self, message: Message) { @synth.receive(message) }
}
