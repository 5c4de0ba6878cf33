// Lays out a tone's bars as a chart. Frequencies here are multiples of the key's, and positions are
// percentages of the chart's size.
import ../audio/envelope { Envelope }
import ../audio/patch { Patch }
import ../rules/bars { Bar }
import ../rules/fraction { Fraction }
import ../rules/instrument { Instrument }
import ../rules/sidebands { full_amplitude }
import ../rules/tone { faintest_bar, is_spectrum_of, spectrum_of }
import ../sky/point { Point }

const highest_hertz = 20_000.0

// The space to the left of zero shows where folded overtones came from.
pub const zero_at = 25.0

// Where bars crowd closer than this many across, only the tallest of them can be seen.
const columns = 800.0

pub table Origin | label: Str {
  direct         | "Direct"
  folded         | "Folded back"
  both           | "Both, merged"
}

pub data Overtone { bar: Bar, ratio: F64 }

pub fn Overtone.origin(self) -> Origin {
  (direct, folded) = (@bar.direct.abs(), @bar.folded.abs())
  if min(direct, folded) >= faintest_bar {
    :both
  } else if folded > direct {
    :folded
  } else {
    :direct
  }
}

pub data Chart {
  key_hertz: F64,
  fundamental: Fraction = fraction.one,
  overtones: List<Overtone> = [],
  too_high: List<Overtone> = [],
  span: Int = 8,
}

pub fn Chart.new(instrument: Instrument, key_hertz: F64) -> Chart {
  // Each of the tone's bars is listed once, at its multiple of the tuned fundamental.
  spec listed = result.overtones + result.too_high
  claim listed.map(overtone => overtone.bar) == (instrument.tone?.bars else [])
  claim every overtone in listed {
    identical(overtone.ratio, F64(overtone.bar.harmonic) * result.fundamental.to_float())
  }

  claim if instrument.tone is some(tone) {
    result.fundamental.top * (tone.fundamental.bottom * instrument.tuning.bottom)
      == (tone.fundamental.top * instrument.tuning.top) * result.fundamental.bottom
  }

  tone = instrument.tone else return Chart { key_hertz }
  laid_out =
    Chart { key_hertz, fundamental: instrument.tuned(tone.fundamental) }.with_bars(tone.bars)

  // The scale only ever doubles, so that it seldom moves during a drag.
  highest = laid_out.overtones.last()?.ratio else 0.0
  var span = 8
  while F64(span) < highest { span *= 2 }

  Chart { ..laid_out, span }
}

// Returns the chart of a note that's frozen where its envelope has got to.
pub fn Chart.frozen(instrument: Instrument, key_hertz: F64, envelope: Envelope) -> Chart {
  // The axis is that of full orbits.
  claim if Chart(instrument, key_hertz) returns full {
    result.span == full.span and result.fundamental == full.fundamental
  }

  // The bars come from the strengths in the synthesizer's patch. They fold, merge and drop out as
  // the full ones do, and each is listed once, at its multiple of the fundamental.
  spec listed = result.overtones + result.too_high
  claim if instrument.tone is some(tone)
      and Patch(instrument).strengths(envelope) returns heard
      and sidebands.predict_with(instrument.system, tone.fundamental, heard) returns predicted {
    is_spectrum_of(listed.map(overtone => overtone.bar), predicted)
  }

  claim every i in 1..listed.size { listed[i - 1].bar.harmonic < listed[i].bar.harmonic }
  claim every overtone in listed {
    identical(overtone.ratio, F64(overtone.bar.harmonic) * result.fundamental.to_float())
  }

  full = Chart(instrument, key_hertz)
  tone = instrument.tone else return full
  strengths = Patch(instrument).strengths(envelope)
  full.with_bars(
    spectrum_of(sidebands.predict_with(instrument.system, tone.fundamental, strengths))
  )
}

fn Chart.with_bars(self, bars: [Bar]) -> Chart {
  all = bars.map(bar => Overtone { bar, ratio: F64(bar.harmonic) * @fundamental.to_float() })
  audible = all.count(overtone => overtone.ratio * @key_hertz <= highest_hertz)
  Chart {
    key_hertz: @key_hertz,
    fundamental: @fundamental,
    span: @span,
    overtones: all[..audible],
    too_high: all[audible..],
  }
}

pub fn Chart.x(self, ratio: F64) -> F64 { zero_at + 72.0 * ratio / F64(@span) }

// Heights are in decibels, from 60 below full loudness up to full loudness.
pub fn height(amplitude: F64) -> F64 {
  (100.0 + 100.0 * decibels(max(amplitude, 1e-9)) / 60.0).clamp(0.0, 104.0)
}

pub fn decibels(amplitude: F64) -> F64 { 20.0 * amplitude.log10() }
pub fn share(millionths: Int) -> F64 { F64(millionths.abs()) / F64(full_amplitude) }

pub fn Chart.ticks(self) -> List<Int> { List.filled_by(11, i => (i - 2) * @span / 8) }

// Returns the tallest overtone in each column.
pub fn Chart.bars_to_draw(self) -> List<Overtone> {
  var tallest = Map<Int, Overtone>()
  for overtone in @overtones {
    column = (columns * overtone.ratio / F64(@span)).to_int_clamped()
    edit kept = tallest.get_or_insert(column, overtone)
    if overtone.bar.amplitude() > kept.bar.amplitude() { kept = overtone }
  }

  tallest.values()
}

// Returns the corners of the glow for a measured spectrum, whose bins are evenly spaced from zero.
pub fn Chart.glow(self, hertz_per_bin: F64, amplitudes: [F64]) -> List<Point> {
  var points: List<Point> = [Point { x: zero_at, y: 100.0 }], x = zero_at
  for bin, amplitude in amplitudes {
    x = @x(F64(bin) * hertz_per_bin / @key_hertz)
    points.push(Point { x, y: 100.0 - height(amplitude) })
    if x > 100.0 { break }
  }

  points + [Point { x, y: 100.0 }]
}

// Writes a path with an upright stroke for each ratio and amplitude.
pub fn Chart.strokes(self, marks: [(F64, Int)]) -> Text {
  marks
    .map(
      ((ratio, amplitude)) => "M{@x(ratio).to_fixed(2)} 100v-{height(share(amplitude)).to_fixed(1)}"
    )
    .join("")
}

// Returns the overtone that's nearest to a position, on either side of zero.
pub fn Chart.nearest(self, among: [Overtone], x: F64) -> Overtone? {
  mirrored = zero_at + (x - zero_at).abs()
  among
    .filter(overtone => x >= zero_at or overtone.origin() != :direct)
    .min_by(overtone => (@x(overtone.ratio) - mirrored).abs())
}

pub fn Chart.exact_ratio(self, overtone: Overtone) -> Fraction {
  @fundamental.times(Fraction(overtone.bar.harmonic))
}

// `age` is the time since the strike, which is none for full orbits.
pub fn title(subject: Str, age: F64?) -> Text {
  seconds = age else return subject
  "{subject} at {seconds.to_fixed(2)} s"
}

pub fn Chart.summary(self) -> Text {
  folded = @overtones.count(overtone => overtone.origin() != :direct)
  counts = "{@overtones.size.with_noun("overtone", "overtones")}, {folded.with_commas()} with a folded part"
  if @too_high.is_empty() { return counts }
  "{counts}, and {@too_high.size.with_commas()} more too high to hear"
}

pub fn Chart.describe(self, overtone: Overtone) -> Text {
  bar = overtone.bar
  (direct, folded, total) = (percent(bar.direct), percent(bar.folded), percent(bar.amplitude()))
  size = match overtone.origin() {
    :direct => total
    :folded => "{total}, folded back from below zero"
    :both if (bar.direct < 0) == (bar.folded < 0) =>
      "{direct} direct and {folded} folded add up to {total}"
    :both => "{direct} direct and {folded} folded cancel down to {total}"
  }

  hertz = overtone.ratio * @key_hertz
  "×{@exact_ratio(overtone).written()} at {hertz.to_fixed(0)} Hz: {size}"
}

pub fn percent(millionths: Int) -> Text { "{(100.0 * share(millionths)).to_fixed(1)}%" }
