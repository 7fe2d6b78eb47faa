// The bytes of one file.
//
// They're kept in shared pages, so a copy takes constant time, and an edit then duplicates only the
// table of pages and the pages that it touches. That lets the log remember what a file held before
// its first edit at almost no cost. Zeros that nobody wrote take no memory.

import splitmix

internal const page_size = 4096
internal const max_file_size = 1 << 56

// A page never ends with a zero, and one that's all zeros is left out. So equal bytes are always
// stored alike, and == compares what the files hold.
type Page = Frozen<List<u8>>

// `digest` is the sum of a hash of each word and its offset, so an edit only hashes what it
// touches.
pub type Contents { pub readonly size: Size, digest: u64 = 0, pages: Frozen<Map<Int, Page>> }
  claim are_pages(@pages.value)
  claim every at: Size { at < @size or byte_in(@pages.value, at) == 0 }

// Files with the same bytes have the same fingerprint, and others almost never do.
internal data Fingerprint { size: Size, digest: u64 }

internal fn Contents.fingerprint(self) -> Fingerprint {
  Fingerprint { size: @size, digest: @digest }
}

// A short form of the fingerprint, for the link.
internal fn Contents.checksum(self) -> u32 { u32.wrap(splitmix.mix(@digest +% u64(@size))) }

// Returns a file's byte at an offset. Past its end, that's a zero.
internal spec fn Contents.byte(self, at: Int) -> u8 { byte_in(@pages.value, at) }

internal spec fn Contents.is_like(self, other: Contents) -> Bool {
  @size == other.size and every at: Size { @byte(at) == other.byte(at) }
}

internal proof fn equal_is_alike(a: Contents, b: Contents) {
  require a == b
  claim a.is_like(b) and a.checksum() == b.checksum()
}

// Whether a file has these bytes, from `start` on.
internal spec fn Contents.has_at(self, start: Int, bytes: [u8]) -> Bool {
  every at in start..start + bytes.size { @byte(at) == bytes[at - start] }
}

spec fn are_pages(pages: Map<Int, Page>) -> Bool {
  every _, page in pages { page.size <= page_size }
}

spec fn page_in(pages: Map<Int, Page>, number: Int) -> [u8] {
  if pages.get(number) is some(page) { page.value } else { [] }
}

spec fn byte_in(pages: Map<Int, Page>, at: Int) -> u8 {
  opaque

  page_in(pages, at / page_size).get(at % page_size) else 0
}

pub Contents is Equal

internal fn Contents.empty() -> Contents {
  claim result.size == 0

  Contents { size: 0, pages: Frozen.of(Map<Int, Page>()) }
}

internal fn Contents.of(bytes: [u8]) -> Contents {
  claim result.size == bytes.size and result.has_at(0, bytes)

  var contents = Contents.empty()
  contents.write(0, bytes)
  contents
}

// Returns all of the file, in one list. For a very large file, use `slice`.
pub fn Contents.bytes(self) -> List<u8> { @slice(0, @size) }

// Returns the file as text, or none if it isn't UTF-8.
pub fn Contents.text(self) -> Text? { @bytes().into_text() }

// Returns the bytes from `start` up to `end`.
pub fn Contents.slice(self, start: Int, end: Int) -> List<u8> {
  require 0 <= start <= end <= @size
  claim result.size == end - start and @has_at(start, result)

  var bytes = List<u8>()
  bytes.reserve_exact(end - start)
  while start + bytes.size < end {
    at = start + bytes.size
    wanted = min(end - at, page_size - at % page_size)
    stored = @stored_from(at).first_items(wanted)
    bytes.extend(stored)
    bytes.grow_by(wanted - stored.size, 0)
  }

  bytes
}

// Returns what's stored from `offset` to the end of its page. The rest of the page is zeros.
internal fn Contents.stored_from(self, offset: Int) -> [u8] {
  claim if offset >= 0 {
    every at in offset..offset + page_size - offset % page_size {
      @byte(at) == (result.get(at - offset) else 0)
    }
  }

  page = @pages.get(offset / page_size) else return []
  page.value[min(offset % page_size, page.size)..]
}

// Returns about how many of its bytes aren't in a gap.
internal fn Contents.stored_size(self) -> Int { @pages.size * page_size }

// Whether it stores well over twice as much as another file.
internal fn Contents.dwarfs(self, other: Contents) -> Bool {
  @pages.size > 2 * other.pages.size + 2
}

// Returns the offset of each page that isn't all zeros, in order.
internal fn Contents.stored_offsets(self) -> List<Int> { @stored_between(0, @size) }

// The same, for the pages that overlap a range.
internal fn Contents.stored_between(self, start: Size, end: Size) -> List<Int> {
  (first, last) = (start / page_size, end.ceil_div(page_size))
  numbers = if last - first < @pages.size {
    List.filled_by(max(last - first, 0), i => first + i).filter(number => @pages.has(number))
  } else {
    @pages.keys().filter(number => first <= number < last).sorted()
  }

  numbers.map(number => number * page_size)
}

// Returns what the words that overlap a range add to the digest.
fn Contents.digest_between(self, start: Size, end: Size) -> u64 {
  var sum: u64 = 0, at = start - start % 8
  while at < end {
    stored = @stored_from(at).first_items((end - at).round_up(8))
    whole = stored.size - stored.size % 8
    for i in 0..whole by 8 { sum = sum +% word_hash(stored.load_le64(i), at + i) }
    var rest: u64 = 0
    for byte in reverse stored[whole..] { rest = (rest <<% 8) | u64(byte) }
    sum = sum +% word_hash(rest, at + whole)
    at += page_size - at % page_size
  }

  sum
}

// Zeros add nothing, so a gap needn't be read.
fn word_hash(word: u64, offset: Int) -> u64 {
  if word == 0 { 0 } else { splitmix.mix(word +% u64(offset) *% splitmix.increment) }
}

// Returns how much of a page is worth reading, if it stores this many bytes. Whole pages join up
// into long runs, but one that's mostly a gap isn't worth it.
internal fn worth_reading(stored: Size) -> Size {
  if stored > page_size / 8 { page_size } else { stored }
}

// Overwrites the bytes at `offset`. If that's past the end, the gap reads as zeros.
internal fn Contents.write(edit self, offset: Size, bytes: [u8]) {
  require bytes.size <= max_file_size - offset
  claim @size == if bytes.is_empty() { old @size } else { max(old @size, offset + bytes.size) }
  claim every at: Size {
    @byte(at) == (bytes.get(at - offset) else (old self).byte(at))
  }

  if bytes.is_empty() { return }
  end = offset + bytes.size
  lost = @digest_between(offset, end)
  @size = max(@size, end)
  @pages.edit_value(pages => {
    var done = 0
    while done < bytes.size {
      at = offset + done
      part = bytes[done..].first_items(page_size - at % page_size)
      write_in_page(edit pages, at, part)
      done += part.size
    }
  })

  @digest = @digest -% lost +% @digest_between(offset, end)
}

// Cuts the file short, or extends it with zeros.
internal fn Contents.resize(edit self, size: Size) {
  claim @size == size
  claim every at: Size {
    @byte(at) == if at < size { (old self).byte(at) } else { 0 }
  }

  end = @size
  if size >= end {
    @size = size
  } else if size < @stored_size() / 8 {
    self = Contents.of(@slice(0, size))  // That's quicker than going over all that's cut off.
  } else {
    var lost: u64 = 0
    for page in @stored_between(size, end) {
      lost = lost +% @digest_between(max(page, size), page + page_size)
    }

    @pages.edit_value(pages => cut_pages(edit pages, size, end))
    @size = size
    @digest = @digest -% lost +% @digest_between(size, size + 1)
  }
}

fn write_in_page(edit pages: Map<Int, Page>, offset: Size, part: [u8]) {
  proved require are_pages(pages) and offset % page_size + part.size <= page_size
  claim are_pages(pages)
  claim every at: Size {
    byte_in(pages, at) == (part.get(at - offset) else byte_in(old pages, at))
  }

  edit_page(
    edit pages,
    offset / page_size,
    (edit page) => overwrite(edit page, offset % page_size, part),
  )
}

// Zeroes the bytes from `size` on, in a file that ends at `end`.
fn cut_pages(edit pages: Map<Int, Page>, size: Size, end: Size) {
  proved require are_pages(pages) and every at: Size { at < end or byte_in(pages, at) == 0 }
  claim are_pages(pages)
  claim every at: Size {
    byte_in(pages, at) == if at < size { byte_in(old pages, at) } else { 0 }
  }

  kept = size.ceil_div(page_size)
  had = end.ceil_div(page_size)

  // A sparse file can span far more pages than it has.
  if had - kept < pages.size {
    for number in kept..had {
      invariant are_pages(pages)
      invariant every n: Int {
        page_in(pages, n) == if kept <= n < number { [] } else { page_in(old pages, n) }
      }

      pages.swap_remove(number)
    }
  } else {
    pages.retain((number, _) => number < kept)
  }

  edit_page(edit pages, size / page_size, (edit page) => page.truncate(size % page_size))
}

fn trim_zeros(edit page: List<u8>) {
  claim page.size <= old page.size
    and every i: Size { (page.get(i) else 0) == ((old page).get(i) else 0) }

  page.truncate((page.find_last_where(byte => byte != 0) else -1) + 1)
}

fn edit_page(edit pages: Map<Int, Page>, number: Int, change: nonblocking fn(edit List<u8>)) {
  edit page = pages.get_or_insert_by(number, () => Frozen.of(List<u8>()))
  page.edit_value(bytes => {
    change(edit bytes)
    trim_zeros(edit bytes)
  })

  if page.is_empty() { pages.swap_remove(number) }
}

fn overwrite(edit page: List<u8>, at: Int, part: [u8]) {
  claim page.size == max(old page.size, at + part.size)
  claim every i: Size {
    (page.get(i) else 0) == (part.get(i - at) else (old page).get(i) else 0)
  }

  page.grow_to(at, 0)
  overlap = min(part.size, page.size - at)
  page[at..at + overlap].copy_from(part[..overlap])
  page.extend(part[overlap..])
}
