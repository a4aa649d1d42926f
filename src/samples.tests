// Helpers that several modules' tests share. They need a fake disk.
import ./cache { Cache }
import ./page_file
import ./tables { Tables }

pub fn new_tables(cache_pages: Int = 64) -> Tables {
  page_file.create("store")
  open_tables(cache_pages)
}

pub fn open_tables(cache_pages: Int = 64) -> Tables {
  Tables.load(Cache(page_file.open_to_change("store"), cache_pages))
}
