// The page's way out to the browser's sound. It's a port, so that a test can listen in.
import browser
import sound
import ./pitch_finder { window_size }
import ./synth { Message, Synth }

// The pitch finder's range and the synthesizer's work both depend on the rate, so it isn't left to
// the device.
const wanted_sample_rate = 48_000

pub data Sound { samples: List<F64>, sample_rate: F64 }

// The measured spectrum. As for a bar, 1 is a lone planet at its loudest.
pub data Levels { hertz_per_bin: F64, amplitudes: List<F64> }

pub port Speaker {
  prepare()
  send(message: Message)
  recent_sound() -> Sound?
  levels() -> Levels?
}

pub data WebAudio {}

pub var has_failed = false

var context: AudioContext? = none
var analyser: AnalyserNode? = none
var outbox = List<Message>()

pub WebAudio is Speaker {
  fn prepare(self) { start() }
  fn send(self, message: Message) { post(message) }
  fn recent_sound(self) -> Sound? { read_sound() }
  fn levels(self) -> Levels? { read_levels() }
}

fn read_sound() -> Sound? {
  node = try @analyser
  buffer = Float32Array(node.fft_size)
  node.get_float_time_domain_data(buffer)
  Sound { samples: buffer.list().map(it => F64(it)), sample_rate: F64(node.context.sample_rate) }
}

fn read_levels() -> Levels? {
  node = try @analyser
  decibels = Float32Array(node.frequency_bin_count)
  node.get_float_frequency_data(decibels)

  // The analyser's window passes 0.42 of a sine wave, and half of that is at positive frequencies.
  full = synth.note_height * 0.21
  Levels {
    hertz_per_bin: F64(node.context.sample_rate) / F64(node.fft_size),
    amplitudes: decibels.list().map(level => 10.0.pow(F64(level) / 20.0) / full),
  }
}

fn start() {
  if @context is not none { return }
  if window.supports("AudioContext") {
    @context = AudioContext(sample_rate: wanted_sample_rate)
  } else {
    @has_failed = true
  }
}

fn post(message: Message) {
  // A browser allows sound only after a click or a key press, so it's started by the first note.
  if message is :press(_, _) { start() }

  if @context is some(context) and not @has_failed {
    if context.state != :running { wake(context) }
    @outbox.push(message)
  } else if message is :load(_) {
    // Until then, only the latest patch matters.
    @outbox = [message]
  }
}

action wake(sleeping: AudioContext) {
  restart if running

  // If the browser refuses, the next key asks again.
  await sleeping.resume() catch _ {}
}

task run_synth {
  run while @context is not none

  output = @context else return
  sample_rate = F64(output.sample_rate)
  var (node, kept) = await sound.keep(output, () => Synth(sample_rate), Synth.fill) else {
    @has_failed = true
    return
  }

  tap = AnalyserNode(output, fft_size: window_size, smoothing_time_constant: 0.0)
  node.connect(tap)
  tap.connect(output.destination)
  @analyser = tap
  loop {
    await until not @outbox.is_empty()
    messages = replace(edit @outbox, [])
    await kept.run((edit it) => {
      for message in messages { it.receive(message) }
    })
  }
}
