// The long, dark echo of deep water, for one ear.

const darkening = 0.55       // how much of an echo's treble is lost on each trip
const seconds_to_fade = 2.6  // by 60 dB

type Loop { samples: List<F64>, at: Size, feedback: F64, muffled: F64 }

pub type Ocean { loops: List<Loop> }

// Ears that are given different values of `skew` hear different echoes, which sounds spacious.
pub fn Ocean.new(frames_per_second: Int, skew: F64) -> Ocean {
  delays = [0.0437, 0.0593, 0.0719, 0.0971, 0.1319, 0.1931, 0.3137, 0.4079]  // in seconds
  loops = delays.map(delay => {
    frames = ((delay + skew) * F64(frames_per_second)).to_int() else panic("a delay is short")
    feedback = F64(0.001).pow(delay / seconds_to_fade)
    Loop { samples: List.filled(frames, 0.0), at: 0, feedback, muffled: 0.0 }
  })

  Ocean { loops }
}

// Takes the next sample, and returns the echoes of earlier ones.
pub fn Ocean.echo(edit self, sample: F64) -> F64 {
  var total = 0.0
  for edit each in @loops {
    each.muffled += (1.0 - darkening) * (each.samples[each.at] - each.muffled)
    total += each.muffled

    // The tiny offset keeps a long silence from fading into subnormal numbers, which are slow.
    each.samples[each.at] = sample - each.feedback * each.muffled + 1e-20
    each.at = if each.at + 1 == each.samples.size { 0 } else { each.at + 1 }
  }

  total / F64(@loops.size)
}
