// A tone's wave, wound round a ring once for each cycle of the key. A note that's in tune retraces
// one line, and a cluster makes a tangle.
import math { pi, tau }
import ../rules/fraction { Fraction }
import ../rules/tone { Tone }
import ../sky/point { Point }

const laps = 8
const points_per_lap = 240

// The ring fits within 100 of the origin.
pub fn wind(tone: Tone, tuning: Fraction) -> List<Point> {
  // Faint or high overtones would only be fuzz at this size.
  per_lap = tone.fundamental.times(tuning).to_float()
  var bars = tone.bars.filter(bar => F64(bar.harmonic) * per_lap <= 20.0)
  bars.sort_by(bar => -bar.amplitude())
  bars.truncate(min(bars.size, 16))

  angles = List.filled_by(laps * points_per_lap + 1, i => tau * F64(i) / F64(points_per_lap))
  heights = angles.map(angle => {
    bars.sum(bar => F64(bar.direct + bar.folded) * (angle * per_lap * F64(bar.harmonic)).sin())
  })

  var peak = 1.0
  for height in heights { peak = max(peak, height.abs()) }
  List.filled_by(
    angles.size,
    i => Point {}.toward(angles[i] - pi / 2.0, 68.0 + 28.0 * heights[i] / peak),
  )
}
