import system { FakeDisk }

with Fs, Disk, FileInfo, FileControl = FakeDisk.new()

fn folder() -> io.Folder { io.Folder.open_to_edit("store") }

// The filler is the version too.
fn sealed(number: page.Number, filler: u8) -> List<u8> {
  var bytes = List.filled(page.size, filler)
  page.seal(number, filler, edit bytes)
  bytes
}

// The store has two pages. The draft rewrites the second one twice, and adds a third.
fn sample_draft() -> Journal {
  io.make_folders("store")
  io.save("store/pages", sealed(0, 'a') + sealed(1, 'b'))
  var draft = start_draft(folder(), "pages", 2)
  draft.write_page(1, 'x', sealed(1, 'x'))
  draft.write_page(2, 'z', sealed(2, 'z'))
  draft.write_page(1, 'y', sealed(1, 'y'))
  draft
}

fn commit_sample() {
  var draft = sample_draft()
  draft.commit(folder())
}

test "a draft reads back, but isn't a journal" {
  draft = sample_draft()
  var bytes = page.blank()
  expect draft.read_page(1, 'y', edit bytes) and bytes == sealed(1, 'y')
  expect not draft.read_page(0, 'a', edit bytes)
  expect open_committed(folder()) is none
}

test "a committed journal survives a power cut, and is applied" {
  commit_sample()
  Disk.restart(each(0..10))

  journal = open_committed(folder()) else panic("the journal was lost")
  journal.apply(folder(), io.open_to_write("store/pages"))
  expect io.read("store/pages") == sealed(0, 'a') + sealed(1, 'y') + sealed(2, 'z')
  expect open_committed(folder()) is none
}

test "a journal whose ending has changed is reported" {
  commit_sample()
  var bytes = io.read("store/journal")
  bytes[each(2 * page.size..2 * page.size + 16 + trailer_size)] ^= 1
  io.save("store/journal", bytes)
  expect open_committed(folder()) fails StoreError.damaged(_)
}

test "a journal that's cut short is reported" {
  commit_sample()
  io.open_to_write("store/journal")
    .resize(each(0, 11, page.size, 2 * page.size + 8, 2 * page.size + 8 + trailer_size))
  expect open_committed(folder()) fails StoreError.damaged(_)
}

test "a damaged page in a journal isn't applied" {
  commit_sample()
  io.open_to_write("store/journal").write_at(9, "!")
  journal = open_committed(folder()) else panic("the journal was lost")
  expect journal.apply(folder(), io.open_to_write("store/pages")) fails StoreError.damaged(_)
  expect io.read("store/pages") == sealed(0, 'a') + sealed(1, 'b')
}

test "a page whose rewrite in the draft was dropped isn't read, carried over or applied" {
  commit_sample()
  io.open_to_write("store/journal").write_at(0, sealed(1, 'x'))
  journal = open_committed(folder()) else panic("the journal was lost")
  var bytes = page.blank()
  expect journal.read_page(1, 'y', edit bytes) fails StoreError.damaged(_)
  expect journal.carry_over(folder(), "pages") fails StoreError.damaged(_)
  expect journal.apply(folder(), io.open_to_write("store/pages")) fails StoreError.damaged(_)
  expect io.read("store/pages") == sealed(0, 'a') + sealed(1, 'b')
}

test "a draft isn't committed if the drive has dropped its last header, a page or its ending" {
  var draft = sample_draft(), header = page.blank()
  page.seal(0, page.unversioned, edit header)
  draft.write_page(0, page.unversioned, header)
  header[0] = 'h'
  page.seal(0, page.unversioned, edit header)

  dropped = each(0..3)
  writes: List<(page.Number, page.Version, List<u8>)> = [
    (0, page.unversioned, header),
    (1, 'w', sealed(1, 'w')),
  ]
  for at, (number, version, bytes) in writes {
    if at == dropped { Disk.write_at.answer_next(:done) }
    draft.write_page(number, version, bytes)
  }

  if dropped == 2 { Disk.write_at.answer_next(:done) }
  expect draft.commit(folder()) fails StoreError.damaged(_)
  expect not exists(folder())
}
