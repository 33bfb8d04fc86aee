// Holds a list's rows until the series has been saved. They're kept in pages, so that none has to
// move as more are added.
pub data Pages { pages: List<List<u8>> = [] }

pub const page_bytes = 32 * 1024

pub spec fn Pages.text(self) -> [u8] { @pages.flat_map(page => page) }

// Starts another page unless the last has room for `size` more bytes.
pub inline fn Pages.make_room(edit self, size: Int) {
  if (@pages.last()?.size else page_bytes) + size > page_bytes {
    @pages.push([])
    @pages[@pages.size - 1].reserve_exact(page_bytes)
  }
}

pub fn Pages.add(edit self, row: [u8]) {
  @make_room(row.size)
  @pages[@pages.size - 1].extend(row)
}
