import system { FakeDisk }

type Step = add_page | write(pick: u8, value: u8) | commit | abandon
type SmallCapacity = Int where 1 <= it <= 4

// The model is the first byte of each page but the header.
test "a small cache agrees with a plain list" (steps: List<Step>, capacity: SmallCapacity)
    with Fs, Disk, FileInfo, FileControl = FakeDisk.new() {
  page_file.create("store")
  var cache = Cache(page_file.open_to_change("store"), capacity)
  var model = List<u8>(), committed = List<u8>()
  for step in steps {
    match step {
      :add_page => {
        model.push(0)
        expect cache.add_page() == model.size
      }
      :write(pick, value) => if model.size > 0 {
        index = Int(pick) % model.size
        model[index] = value
        cache.change(u32(index + 1), (edit bytes) => bytes[0] = value)
      }
      :commit => {
        expect cache.commit() == :applied
        committed = copy model
        cache = Cache(page_file.open_to_change("store"), capacity)
      }
      :abandon => {
        _ = take cache
        model = copy committed
        cache = Cache(page_file.open_to_change("store"), capacity)
      }
    }

    expect cache.page_count() == model.size + 1 and cache.slots.size <= capacity
    for index, value in model {
      expect cache.view(u32(index + 1), bytes => bytes[0]) == value
    }
  }
}
