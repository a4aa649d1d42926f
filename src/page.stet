// A page is the unit that's read, cached and journaled. It ends with a checksum of its contents,
// its number and its version, so a page that's torn, blank, in the wrong place or out of date is
// noticed. The version isn't in the page, so whoever reads one has to know which to expect.
import crc
import io
import ./failure { damaged }

pub const size = 4096
pub const content_size = size - 4

pub type Number = u32
pub type Version = u32

// What the header has, and every page of an unversioned store.
pub const unversioned: Version = 0

// Versions are drawn and not counted, since a restored backup would count the same ones again.
pub fn new_version(previous: Version) -> Version {
  claim result != previous and result != unversioned

  loop {
    version = u32(Random.below(1 << 32))
    if version != previous and version != unversioned { return version }
  }
}

pub fn blank() -> List<u8> { List.filled(size, u8(0)) }

fn checksum(number: Number, version: Version, contents: [u8]) -> u32 {
  crc.crc32c(crc.crc32c(0, number.le_bytes()), contents) ^ version
}

// Sets the checksum of a page that's about to be written.
pub fn seal(number: Number, version: Version, edit bytes: [u8]) {
  require bytes.size == size
  claim bytes[..content_size] == (old bytes)[..content_size]
  claim is_intact(number, version, bytes)

  bytes.store_le32(content_size, checksum(number, version, bytes[..content_size]))
}

pub fn stored_checksum(bytes: [u8]) -> u32 { bytes.load_le32(content_size) }

pub fn is_intact(number: Number, version: Version, bytes: [u8]) -> Bool {
  bytes.size == size and stored_checksum(bytes) == checksum(number, version, bytes[..content_size])
}

// Whatever a page holds, it can't pass for another version of itself.
pub proof fn a_page_has_one_version(number: Number, version: Version, other: Version, bytes: [u8]) {
  claim if is_intact(number, version, bytes) and is_intact(number, other, bytes) {
    version == other
  }
}

// Reads the page with this number, which is the file's `place`th.
pub fn read_from(file: io.File, place: Int, number: Number, version: Version, edit into: [u8]) {
  claim if succeeds { is_intact(number, version, into) }

  if file.read_at(place * size, edit into) < size {
    fail damaged("page {number} of {file.name} is cut short")
  }

  if not is_intact(number, version, into) {
    fail damaged("page {number} of {file.name} fails its checksum")
  }
}

test "a page fails its checksum if a bit changes" (
  number: Number,
  version: Version,
  at: u16,
  bit: u8,
) {
  var bytes = blank()
  seal(number, version, edit bytes)
  expect is_intact(number, version, bytes)

  bytes[Int(at) % size] ^= u8(1) << (bit % 8)
  expect not is_intact(number, version, bytes)
}

test "a page fails its checksum in another page's place" (
  number: Number,
  version: Version,
  other: Number,
) {
  var bytes = blank()
  seal(number, version, edit bytes)
  expect is_intact(other, version, bytes) == (other == number)
}

expect not is_intact(0, unversioned, blank())
