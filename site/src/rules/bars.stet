// Folds and merges sidebands into the bars of a spectrum.
//
// A sine wave below zero is the same as one above zero turned upside down, so it folds back with
// its sign changed. One at exactly zero is silent.
import ./fraction { Positive }
import ./sidebands { Sideband }

// `direct` is the total of the sidebands that land on this harmonic, and `folded` is what's added
// by those that fold back onto it.
pub data Bar { key harmonic: Positive, direct: Int = 0, folded: Int = 0 }

pub fn Bar.amplitude(self) -> Int {
  // Parts of opposite signs cancel, and a bar that's upside down is just as high.
  claim result == max(@direct + @folded, -@direct - @folded)

  (@direct + @folded).abs()
}

pub spec fn total_at(sidebands: [Sideband], harmonic: Int) -> Int {
  sidebands.sum(sideband => if sideband.harmonic == harmonic { sideband.amplitude } else { 0 })
}

pub fn merge(sidebands: [Sideband]) -> List<Bar> {
  // No two bars share a frequency.
  claim every i in 1..result.size { result[i - 1].harmonic < result[i].harmonic }

  // Each bar has all that lands on it, and nothing else.
  claim every bar in result {
    bar.direct == total_at(sidebands, bar.harmonic)
      and bar.folded == -total_at(sidebands, -bar.harmonic)
  }

  // No sideband that can be heard is lost.
  claim every sideband in sidebands {
    sideband.harmonic == 0 or any bar in result { bar.harmonic == sideband.harmonic.abs() }
  }

  var found = Map<Int, Bar>()
  for at, sideband in sidebands {
    invariant every harmonic, bar in found {
      bar.harmonic == harmonic
        and bar.direct == total_at(sidebands[..at], harmonic)
        and bar.folded == -total_at(sidebands[..at], -harmonic)
    }

    invariant every done in sidebands[..at] { done.harmonic == 0 or found.has(done.harmonic.abs()) }

    harmonic = Positive.of(sideband.harmonic.abs()) else continue
    edit bar = found.get_or_insert(harmonic, Bar { harmonic })
    if sideband.harmonic > 0 {
      bar.direct += sideband.amplitude
    } else {
      bar.folded -= sideband.amplitude
    }
  }

  found.values().sorted_by(bar => bar.harmonic)
}
