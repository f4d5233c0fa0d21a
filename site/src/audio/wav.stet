const channels = 2
const bytes_per_frame = 4
const uncompressed = 1

// A WAV file of 16-bit stereo sound.
pub fn wav_file(left: [F32], right: [F32], rate: u32) -> List<u8> {
  require left.size == right.size

  data_size = u32(left.size * bytes_per_frame)
  var file = List<u8>()
  file.extend("RIFF")
  file.put_le32(36 + data_size)
  file.extend("WAVEfmt ")
  file.put_le32(16)
  file.put_le16(uncompressed)
  file.put_le16(channels)
  file.put_le32(rate)
  file.put_le32(rate * bytes_per_frame)
  file.put_le16(bytes_per_frame)
  file.put_le16(16)
  file.extend("data")
  file.put_le32(data_size)
  for index in 0..left.size {
    file.put_le16(quantized(left[index]))
    file.put_le16(quantized(right[index]))
  }

  file
}

fn quantized(sample: F32) -> u16 {
  u16.wrap((F64(sample) * 32767.0).round().to_int_clamped(-32767, 32767))
}

test "samples are interleaved after a header that counts them" {
  file = wav_file([1.0, 0.0], [-1.0, 7.0], 44100)
  expect (file.le32(4), file.le32(24), file.le32(28), file.le32(40)) == (44, 44100, 176_400, 8)
  expect file[44..] == [255, 127, 1, 128, 0, 0, 255, 127]
}
