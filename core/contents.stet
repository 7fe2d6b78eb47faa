// The bytes of one file.
//
// They're kept in shared pages, so a copy takes constant time, and an edit then duplicates only the
// table of pages and the pages that it touches. That lets the log remember what a file held before
// its first edit at almost no cost. Zeros that nobody wrote take no memory.

internal const page_size = 4096
internal const max_file_size = 1 << 56

// A page never ends with a zero, and one that's all zeros is left out. So equal bytes are always
// stored alike, and == compares what the files hold.
type Page = Frozen<List<u8>>

pub type Contents { pub readonly size: Size, pages: Frozen<Map<Int, Page>> }

pub Contents is Equal

internal fn Contents.empty() -> Contents {
  Contents { size: 0, pages: Frozen.of(Map<Int, Page>()) }
}

internal fn Contents.of(bytes: [u8]) -> Contents {
  var contents = Contents.empty()
  contents.write(0, bytes)
  contents
}

// Returns all of the file, in one list. For a very large file, use `slice`.
pub fn Contents.bytes(self) -> List<u8> { @slice(0, @size) }

// Returns the file as text, or none if it isn't UTF-8.
pub fn Contents.text(self) -> Text? { @bytes().into_text() }

// Returns the bytes from `start` up to `end`.
pub fn Contents.slice(self, start: Int, end: Int) -> List<u8> {
  require 0 <= start <= end <= @size

  var bytes = List<u8>()
  bytes.reserve_exact(end - start)
  while start + bytes.size < end {
    at = start + bytes.size
    wanted = min(end - at, page_size - at % page_size)
    stored = @stored_from(at).first_items(wanted)
    bytes.extend(stored)
    bytes.grow_by(wanted - stored.size, 0)
  }

  bytes
}

// Returns what's stored from `offset` to the end of its page. The rest of the page is zeros.
internal fn Contents.stored_from(self, offset: Int) -> [u8] {
  page = @pages.get(offset / page_size) else return []
  page.value[min(offset % page_size, page.size)..]
}

// Returns the offset of each page that isn't all zeros, in order.
internal fn Contents.stored_offsets(self) -> List<Int> {
  @pages.map((number, _) => number * page_size).sorted()
}

// Overwrites the bytes at `offset`. If that's past the end, the gap reads as zeros.
internal fn Contents.write(edit self, offset: Size, bytes: [u8]) {
  require bytes.size <= max_file_size - offset

  if bytes.is_empty() { return }
  @size = max(@size, offset + bytes.size)
  @pages.edit_value(pages => {
    var done = 0
    while done < bytes.size {
      at = offset + done
      part = bytes[done..].first_items(page_size - at % page_size)
      edit_page(
        edit pages,
        at / page_size,
        (edit page) => overwrite(edit page, at % page_size, part),
      )
      done += part.size
    }
  })
}

// Cuts the file short, or extends it with zeros.
internal fn Contents.resize(edit self, size: Size) {
  if size < @size {
    kept = size.ceil_div(page_size)
    had = @size.ceil_div(page_size)
    @pages.edit_value(pages => {
      // A sparse file can span far more pages than it has.
      if had - kept < pages.size {
        for number in kept..had { pages.swap_remove(number) }
      } else {
        pages.retain((number, _) => number < kept)
      }

      edit_page(edit pages, size / page_size, (edit page) => page.truncate(size % page_size))
    })
  }

  @size = size
}

fn edit_page(edit pages: Map<Int, Page>, number: Int, change: nonblocking fn(edit List<u8>)) {
  edit page = pages.get_or_insert_by(number, () => Frozen.of(List<u8>()))
  page.edit_value(bytes => {
    change(edit bytes)
    bytes.truncate((bytes.find_last_where(byte => byte != 0) else -1) + 1)
  })

  if page.is_empty() { pages.swap_remove(number) }
}

fn overwrite(edit page: List<u8>, at: Int, part: [u8]) {
  page.grow_to(at, 0)
  overlap = min(part.size, page.size - at)
  page[at..at + overlap].copy_from(part[..overlap])
  page.extend(part[overlap..])
}
