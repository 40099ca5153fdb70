// Writes sound as a WAV file, in 16-bit stereo. A file is its header and then its samples.

pub const rate = 44_100

const channels = 2
const bytes_a_frame = channels * 2
const plain_samples = 1

// A frame is one sample for each ear.
pub fn header(frames: Size) -> List<u8> {
  var file = List<u8>()
  file.extend("RIFF")
  file.put_le32(u32(36 + frames * bytes_a_frame))
  file.extend("WAVE")

  file.extend("fmt ")
  file.put_le32(16)
  file.put_le16(plain_samples)
  file.put_le16(channels)
  file.put_le32(rate)
  file.put_le32(rate * bytes_a_frame)
  file.put_le16(bytes_a_frame)
  file.put_le16(16)

  file.extend("data")
  file.put_le32(u32(frames * bytes_a_frame))
  file
}

pub fn samples(left: [F32], right: [F32]) -> List<u8> {
  require left.size == right.size

  var bytes = List<u8>()
  for at in 0..left.size {
    bytes.put_le16(encode(left[at]))
    bytes.put_le16(encode(right[at]))
  }

  bytes
}

fn encode(sample: F32) -> u16 {
  u16.wrap((F64(sample) * 32_767.0).round().to_int_clamped(-32_767, 32_767))
}
