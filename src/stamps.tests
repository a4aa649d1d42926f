import ./header { Header }
import ./page

test "the pages' stamp is kept through more commits than a header has room for" {
  first = Stamps { base: 1, own: 2 }
  var stamps = copy first
  on_pages = each(first.base, first.own)
  for _ in 0..max_carried + 2 { stamps = stamps.next_carrying(on_pages) }

  expect stamps.has(first.base) and stamps.has(on_pages) and not first.has(stamps.own)
  expect stamps.carried.size == max_carried

  full = Header { page_count: 1, stamps, list_version: page.unversioned }
  expect header.decode(full.encode(), "pages") == full
}
