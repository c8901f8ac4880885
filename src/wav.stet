// Writes the WAV format, with two channels of 16 bits.

const bytes_per_frame = 4

pub fn header(frames: Size, frames_per_second: u16) -> List<u8> {
  sample_bytes = frames * bytes_per_frame
  var bytes = copy "RIFF".bytes
  bytes.put_le32(u32(36 + sample_bytes))
  bytes.extend("WAVEfmt ")
  bytes.put_le32(16)  // the size of the fields up to "data"
  bytes.put_le16(1)   // plain PCM
  bytes.put_le16(2)   // channels
  bytes.put_le32(frames_per_second)
  bytes.put_le32(u32(frames_per_second) * bytes_per_frame)
  bytes.put_le16(bytes_per_frame)
  bytes.put_le16(16)  // bits in a sample
  bytes.extend("data")
  bytes.put_le32(u32(sample_bytes))
  bytes
}

// Full scale is from -1 to 1.
pub fn put_sample(edit bytes: List<u8>, sample: F64) {
  bytes.put_le16(u16.wrap((sample * 32767.0).round().to_int_clamped(-32767, 32767)))
}
