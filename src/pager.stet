// Reads and writes the file of pages, through a cache, and charges each to a meter.
import crc
import io
import ./meter { Meter }
import ./space { Space }

// Offsets in a page are 16 bits.
pub type PageSize = Int where 256 <= it <= 32768

// Each page begins with a checksum, and the rest is its user's.
pub const checksum_size = 4

// `trim_cache` empties a cache that's larger than this.
const max_cache_bytes = 64 << 20

pub data DamagedPage { page: Size }

type CachedPage { bytes: List<u8>, is_dirty: Bool }

pub type Pager {
  file: io.File,
  pub readonly page_size: PageSize,
  pub readonly space: Space,
  pub readonly meter: Meter = Meter.unlimited(),
  cache: Map<Int, CachedPage> = Map(),
}

pub fn Pager.new(take file: io.File, page_size: PageSize, take space: Space) -> Pager {
  Pager { file, page_size, space }
}

// Starts counting again, from zero.
pub fn Pager.limit_to(edit self, allowance: Size) { @meter = Meter.new(allowance) }

pub fn Pager.has_room(self, pages: Int) -> Bool { @meter.has_room(pages) }

// The page's number is part of it, so a page that's written in the wrong place is noticed.
pub fn checksum(page: Size, bytes: [u8]) -> u32 {
  crc.crc32c(u32.wrap(page), bytes[checksum_size..])
}

// Brings the page into the cache, for `bytes`. Costs at most one page.
pub fn Pager.fetch(edit self, page: Size) {
  if @cache.has(page) { return }
  @meter.spend(1)
  bytes = @file.read_exact(page * @page_size, @page_size) else fail DamagedPage { page }
  if bytes.load_le32(0) != checksum(page, bytes) { fail DamagedPage { page } }
  @cache[page] = CachedPage { bytes, is_dirty: false }
}

pub fn Pager.bytes(self, page: Size) -> [u8] {
  cached = @cache.get(page) else panic("a page is fetched before it's read")
  cached.bytes
}

// Stores the bytes in a fresh page. Costs at most one page.
pub fn Pager.add(edit self, take bytes: List<u8>) -> Size {
  require bytes.size == @page_size

  page = @space.allocate()

  // A page that this change has released may be waiting to be written already.
  if @cache.get(page)?.is_dirty != true { @meter.spend(1) }
  @cache[page] = CachedPage { bytes, is_dirty: true }
  page
}

// Returns the number of a page with the same contents that `edit_bytes` may change. Whatever points
// to the page has to be updated. Costs at most two pages.
pub fn Pager.make_writable(edit self, page: Size) -> Size {
  @fetch(page)
  if @space.is_fresh(page) {
    edit cached = @cache.get(page) else panic("the page was just fetched")
    if not cached.is_dirty { @meter.spend(1) }
    cached.is_dirty = true
    return page
  }

  cached = @cache.swap_remove(page) else panic("the page was just fetched")
  @space.release(page)
  @add(cached.bytes)
}

// The page has to come from `add` or `make_writable`, with no `trim_cache` since.
pub fn Pager.edit_bytes(self, page: Size) -> edit List<u8> {
  edit cached = @cache.get(page) else panic("a writable page is in the cache")
  if not cached.is_dirty { panic("only a writable page is changed") }
  cached.bytes
}

// A released page that's dirty is still written, so that the file never has a hole. Some file
// systems lose later writes to a hole once a sync has failed.
pub fn Pager.release(edit self, page: Size) { @space.release(page) }

fn Pager.write_dirty_pages(edit self) {
  var pages = @cache.filter_map((page, cached) => if cached.is_dirty { page } else { none })
  pages.sort()
  for page in pages {
    edit cached = @cache.get(page) else panic("the page was just listed")
    sum = checksum(page, cached.bytes)
    cached.bytes.store_le32(0, sum)
    @file.write_at(page * @page_size, cached.bytes)
    cached.is_dirty = false
  }
}

pub fn cache_capacity(page_size: Size) -> Size { max_cache_bytes / page_size }

pub fn Pager.is_cache_full(self) -> Bool { @cache.size > cache_capacity(@page_size) }

// Long work calls this between its tree operations, to keep its memory bounded.
pub fn Pager.trim_cache(edit self) {
  if not @is_cache_full() { return }
  @write_dirty_pages()
  @cache.clear()
}

// Makes all the changed pages durable. They take effect when a catalog that names them is saved.
pub fn Pager.sync(edit self) {
  @write_dirty_pages()
  @file.sync()
  @space.seal()
}
