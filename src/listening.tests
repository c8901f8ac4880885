// Helpers that listen to a finished WAV file.
import ./recording
import ./songs

pub data Ears { left: List<F64>, right: List<F64> }

pub fn record(text: Str) -> List<u8> {
  var bytes = List<u8>()
  recording.write(songs.journey_of(text), piece => bytes.extend(piece))
  bytes
}

pub fn listen(bytes: [u8]) -> Ears {
  var ears = Ears { left: [], right: [] }
  for frame in bytes[44..].chunks(4) {
    ears.left.push(sample_at(frame, 0))
    ears.right.push(sample_at(frame, 2))
  }

  ears
}

fn sample_at(frame: [u8], at: Int) -> F64 {
  F64(i16.wrap(frame.le16(at) else panic("a frame is whole"))) / 32768.0
}

pub fn level(samples: [F64]) -> F64 {
  var energy = 0.0
  for sample in samples { energy += sample * sample }
  (energy / F64(samples.size)).sqrt()
}
