// The page's way out to the browser's sound. It's a port, so that a test can listen in.
import browser
import sound
import ./synth { Message, Synth }

pub port Speaker {
  send(message: Message)
}

pub data WebAudio {}

pub var has_failed = false

var context: AudioContext? = none
var outbox = List<Message>()

pub WebAudio is Speaker {
  fn send(self, message: Message) { post(message) }
}

fn post(message: Message) {
  // A browser allows sound only after a click or a key press, so it's started by the first note.
  if @context is none and message is :press(_, _) {
    if window.supports("AudioContext") { @context = AudioContext() } else { @has_failed = true }
  }

  if @context is some(context) and not @has_failed {
    if context.state != :running { wake(context) }
    @outbox.push(message)
  }
}

action wake(sleeping: AudioContext) {
  restart if running

  // If the browser refuses, the next key asks again.
  await sleeping.resume() catch _ {}
}

task run_synth {
  run while @context is not none

  output = @context else return
  sample_rate = F64(output.sample_rate)
  var (node, kept) = await sound.keep(output, () => Synth(sample_rate), Synth.fill) else {
    @has_failed = true
    return
  }

  node.connect(output.destination)
  loop {
    await until not @outbox.is_empty()
    messages = replace(edit @outbox, [])
    await kept.run((edit it) => {
      for message in messages { it.receive(message) }
    })
  }
}
