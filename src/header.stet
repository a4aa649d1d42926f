// Page 0 is the header. It has the format's name, the number of pages, two stamps, the version of
// the list of versions, and a count of further stamps and then those.
import io
import ./failure { StoreError, damaged }
import ./page
import ./stamps { Stamps, max_carried }

const format_name_size = 16
const page_count_at = 16
const base_stamp_at = 20
const own_stamp_at = 28
const list_version_at = 36
const carried_count_at = 40
const carried_stamps_at = 44

expect max_carried == (page.content_size - carried_stamps_at) / 8

const unversioned_format = "reprise store 1\n"
const current_format = "reprise store 2\n"

fn format_name(list_version: page.Version) -> Str {
  if list_version == page.unversioned { unversioned_format } else { current_format }
}

// Tells someone else's file from a damaged one, which its checksum can't do.
pub fn check_format(file: io.File) {
  name = file.read_exact(0, format_name_size) else fail StoreError.unknown_format
  if name != unversioned_format.bytes and name != current_format.bytes {
    fail StoreError.unknown_format
  }
}

pub data Header { page_count: page.Number, stamps: Stamps, list_version: page.Version }

// Returns a sealed page.
pub fn Header.encode(self) -> List<u8> {
  var bytes = page.blank()
  bytes[..format_name_size].copy_from(format_name(@list_version))
  bytes.store_le32(page_count_at, @page_count)
  bytes.store_le64(base_stamp_at, @stamps.base)
  bytes.store_le64(own_stamp_at, @stamps.own)
  bytes.store_le32(list_version_at, @list_version)
  bytes.store_le32(carried_count_at, u32(@stamps.carried.size))
  for i, stamp in @stamps.carried { bytes.store_le64(carried_stamps_at + i * 8, stamp) }
  page.seal(0, page.unversioned, edit bytes)
  bytes
}

pub fn decode(bytes: [u8], file_name: Str) -> Header {
  claim if succeeds { result.page_count >= 1 }

  Origin { stamp, list_version, .. } = origin_of(bytes)
  if not bytes.starts_with(format_name(list_version)) { fail StoreError.unknown_format }

  page_count = bytes.load_le32(page_count_at)
  if page_count == 0 { fail damaged("the header of {file_name} counts no pages") }

  count = Int(bytes.load_le32(carried_count_at))
  if count > max_carried {
    fail damaged("the header counts more stamps than it has room for")
  }

  carried = List.filled_by(count, i => bytes.load_le64(carried_stamps_at + i * 8))
  base = bytes.load_le64(base_stamp_at)
  Header { page_count, stamps: Stamps { base, carried, own: stamp }, list_version }
}

// Which commit wrote a header.
pub data Origin { stamp: u64, list_version: page.Version, has_versions: Bool }

// This refuses nothing, since it's for a header that a journal is about to replace, which a crash
// may have torn.
pub fn origin_of(bytes: [u8]) -> Origin {
  Origin {
    stamp: bytes.load_le64(own_stamp_at),
    list_version: bytes.load_le32(list_version_at),
    has_versions: bytes.starts_with(current_format),
  }
}
