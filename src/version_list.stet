// A list follows the pages that the header counts, and has the version of each but the header, in
// four bytes. Every write gives a page a new version, and every commit writes the list again, so a
// page can only be read with the header of a commit that had it.
part of page_file

const versions_per_page = page.content_size / 4

// The length of the file of pages, in pages, once any journal has been applied.
pub fn PageFile.length(self) -> page.Number {
  if not @has_versions() { return @page_count }
  @page_count + (@page_count - 1).ceil_div(versions_per_page)
}

// Returns the first page whose version is on this page of the list, and the one after the last.
fn PageFile.listed_on(self, list_page: page.Number) -> (Int, Int) {
  first = 1 + Int(list_page - @page_count) * versions_per_page
  (first, min(first + versions_per_page, Int(@page_count)))
}

fn PageFile.read_list(edit self) {
  var bytes = page.blank()
  for list_page in @page_count..@length() {
    @read_version(list_page, @list_version, edit bytes)
    (first, end) = @listed_on(list_page)
    for number in first..end { @versions[number] = bytes.load_le32((number - first) * 4) }
  }
}

fn PageFile.write_list(edit self) {
  claim @has_drafted_all_of(old self)

  @list_version = page.new_version(@list_version)
  for list_page in @page_count..@length() {
    var bytes = page.blank()
    (first, end) = @listed_on(list_page)
    for number in first..end { bytes.store_le32((number - first) * 4, @versions[number]) }
    @write_version(list_page, @list_version, edit bytes)
  }
}
