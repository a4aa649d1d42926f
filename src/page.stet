// A page is the unit that's read, cached and journaled. It ends with a checksum of its contents and
// its number, so a page that's torn, blank or in the wrong place is noticed.
import crc
import io
import ./failure { damaged }

pub const size = 4096
pub const content_size = size - 4

pub type Number = u32

pub fn blank() -> List<u8> { List.filled(size, u8(0)) }

fn checksum(number: Number, contents: [u8]) -> u32 {
  crc.crc32c(crc.crc32c(0, number.le_bytes()), contents)
}

// Sets the checksum of a page that's about to be written.
pub fn seal(number: Number, edit bytes: [u8]) {
  require bytes.size == size
  claim bytes[..content_size] == (old bytes)[..content_size]

  bytes.store_le32(content_size, checksum(number, bytes[..content_size]))
}

pub fn is_intact(number: Number, bytes: [u8]) -> Bool {
  bytes.size == size and bytes.load_le32(content_size) == checksum(number, bytes[..content_size])
}

// Reads the page with this number, which is the file's `place`th.
pub fn read_from(file: io.File, place: Int, number: Number, edit into: [u8]) {
  claim if succeeds { is_intact(number, into) }

  if file.read_at(place * size, edit into) < size {
    fail damaged("page {number} of {file.name} is cut short")
  }

  if not is_intact(number, into) {
    fail damaged("page {number} of {file.name} fails its checksum")
  }
}

test "a page fails its checksum if a bit changes" (number: Number, at: u16, bit: u8) {
  var bytes = blank()
  seal(number, edit bytes)
  expect is_intact(number, bytes)

  bytes[Int(at) % size] ^= u8(1) << (bit % 8)
  expect not is_intact(number, bytes)
}

test "a page fails its checksum in another page's place" (number: Number, other: Number) {
  var bytes = blank()
  seal(number, edit bytes)
  expect is_intact(other, bytes) == (other == number)
}

expect not is_intact(0, blank())
