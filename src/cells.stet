// Pieces of text that a report copies millions of times, such as each section's station.
import cores

// A short run is copied as a block of this many bytes, which is quicker than finding its end.
const spare = 64

// The cells are side by side in `bytes`. Cell `i` runs from `starts[i]` to `starts[i + 1]`.
pub type Cells { bytes: List<u8>, starts: List<Size> }

// `add` appends the text of one cell.
pub fn Cells.new(count: Size, add: fn(edit List<u8>, Size)) -> Cells {
  var bytes = List<u8>(), starts: List<Size> = [0]
  for i in 0..count {
    add(edit bytes, i)
    starts.push(bytes.size)
  }

  bytes.grow_by(spare, 0)
  Cells { bytes, starts }
}

pub fn Cells.total_size(self) -> Size { @bytes.size - spare }

// Returns the cells from `first` up to but not including `end`.
pub inline fn Cells.run(self, first: Size, end: Size) -> [u8] {
  @bytes[@starts[first]..@starts[end]]
}

pub inline fn Cells.add_run(self, first: Size, end: Size, edit out: List<u8>) {
  (from, to) = (@starts[first], @starts[end])
  if to - from > spare {
    out.extend(@bytes[from..to])
    return
  }

  size = out.size + (to - from)
  out.extend(@bytes[from..from + spare])
  out.truncate(size)
}

// Writes any text at `at`, and returns where it ends.
pub inline fn put(text: [u8], edit out: [u8], at: Size) -> Size {
  out[at..at + text.size].copy_from(text)
  at + text.size
}

// Text that's waiting to be written, which is the first `size` of the bytes.
pub data Page { bytes: List<u8>, size: Size }

// This is enough to make few system calls, and still stays in the cache.
const full_page = 256 * 1024

pub fn Page.new() -> Page { Page { bytes: [], size: 0 } }

pub fn Page.make_room(edit self, room: Size) { @bytes.grow_to(@size + room, 0) }

pub fn Page.add(edit self, text: [u8]) {
  @make_room(text.size)
  @size = put(text, edit @bytes, @size)
}

pub fn Page.flush_if_full<E>(edit self, write: fn([u8]) fails E) {
  if @size >= full_page { @flush(write) }
}

pub fn Page.flush<E>(edit self, write: fn([u8]) fails E) {
  write(@bytes[..@size])
  @size = 0
}

// Cuts a range of rows into pieces of `size`, has `print` turn each into a page on any core, and
// writes the pages in order.
pub fn write_pages<E: Copy>(
  start: Int,
  end: Int,
  size: Size,
  write: concurrent fn([u8]) fails E,
  print: concurrent fn(Int, Int) -> List<u8>,
) {
  _ = cores.fold_stream(
    start,
    (edit next) => if next < end { replace(edit next, next + size) } else { none },
    :in_order,
    0,
    (take first) => print(first, min(first + size, end)),
    (edit _, take page) => write(page),
  )
}
