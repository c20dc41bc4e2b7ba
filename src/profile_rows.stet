// Turns readings into the rows of the profiles report.
//
// Vector code works out the text of a run of rows' numbers, and where each piece of a row goes.
// Then each piece is copied as a whole block, whatever its size, and the next is written over its
// end. The blocks fit the longest cells that a study can have.
import masks
import cpu/simd
import cpu/simd512
import ./cells { Page }
import ./readings { DikeState, Millimeters, Reading }
import ./river { Scenario, Section }
import ./units

const run_size = readings.padded_to

// An offset in a row is a byte, and a block has at most 32.
const row_room = 256 + 32

// The sections of one run. Their cells have the station and the bed.
type Places {
  cells: [[u8; 32]; run_size] = [[0; 32]; run_size],
  sizes: [u8; run_size] = [0; run_size],
  dikes: [Millimeters; run_size] = [0; run_size],
  skipped: List<Size> = [],  // those that aren't picked
}

// The text of a run's numbers, as little-endian words, and where each piece starts in its row.
type Layout {
  level: [u64; run_size] = [0; run_size],
  clearance: [u64; run_size] = [0; run_size],
  level_at: [u8; run_size] = [0; run_size],
  clearance_at: [u8; run_size] = [0; run_size],
  status_at: [u8; run_size] = [0; run_size],
  size: [u8; run_size] = [0; run_size],
}

pub type Printer { pub page: Page, section_count: Size, runs: List<Places>, head: List<u8> = [] }

pub fn Printer.new(sections: [Section]) -> Printer {
  var runs = List.filled(sections.size.ceil_div(run_size), Places {})
  for i, section in sections {
    edit places = runs[i / run_size]
    text = "{units.text(section.station)},{units.text(section.geometry.bed)},"
    places.cells[i % run_size][..text.size].copy_from(text)
    places.sizes[i % run_size] = u8(text.size)
    places.dikes[i % run_size] = readings.dike_millimeters(section)
    if not section.is_picked { places.skipped.push(i % run_size) }
  }

  Printer { page: Page.new(), section_count: sections.size, runs }
}

// Adds a scenario's rows to the page, and writes that out whenever it's full.
pub fn Printer.print<E>(
  edit self,
  scenario: Scenario,
  profile: [Reading],
  write: fn([u8]) fails E,
) {
  @head.clear()
  scenario.add_cells(edit @head)
  var head = [u8(0); 48], layout = Layout {}
  head[..@head.size].copy_from(@head)
  for number, places in @runs {
    run = profile.chunk(number, run_size)
    count = min(@section_count - number * run_size, run_size)
    if places.skipped.size == count { continue }
    @page.make_room(run_size * row_room)
    if layout.plan(u8(@head.size), places, run) {
      for i in places.skipped { layout.size[i] = 0 }
      @page.size += layout.put_rows(
        head,
        u8(@head.size),
        places,
        run[..count],
        edit @page.bytes[@page.size..],
      )
    } else {
      for i in 0..count {
        if not places.skipped.has(i) { @page.add(any_row(@head, places, i, run[i])) }
      }
    }

    @page.flush_if_full(write)
  }
}

// The last two cells. One section is never called safe, since another may be flagged.
fn status_text(status: Int) -> Text {
  state = DikeState.all.get(status / 2) else return ""
  "{state.name},{if status % 2 == 1 { "yes" } else { "no" }}\n"
}

type Statuses { texts: [[u8; 16]; 8] = [[0; 16]; 8], sizes: [u32; 8] = [0; 8] }

fn Statuses.new() -> Statuses {
  var all = Statuses {}
  for status in 0..8 {
    text = status_text(status)
    all.texts[status][..text.size].copy_from(text)
    all.sizes[status] = u32(text.size)
  }

  all
}

const statuses = Statuses.new()

// These hold four bytes of text as a little-endian number. The wholes are aligned to the right, and
// the negative ones start at 1024.
const wholes: List<u32> = List.filled_by(2048, index => {
  "{if index < 1024 { "" } else { "-" }}{index % 1024}.".pad_start(4).bytes.load_le32(0)
})

const fractions: List<u32> = List.filled_by(1000, n => "{n.zero_pad(3)},".bytes.load_le32(0))

// Whether a length takes at most eight bytes, with its comma.
inline fn is_short(millimeters: i32) -> Bool {
  (-100_000 < millimeters) & (millimeters < 1_000_000)
}

// Returns the text of some short lengths, and its sizes. Any other length gets nonsense, which the
// mask keeps within the table.
inline fn spell(millimeters: [i32; 16]) -> ([u64; 16], [u32; 16]) {
  var whole = [u32(0); 16], fraction = [u32(0); 16], padding = [u32(0); 16]
  for k in 0..16 {
    magnitude = u32(millimeters[k].abs())
    whole[k] = ((magnitude / 1000) & 1023) + 1024 * u32(millimeters[k] < 0)
    fraction[k] = magnitude % 1000
    padding[k] = padding_of(millimeters[k])
  }

  for k in 0..16 { whole[k] = wholes[Int(whole[k])] }
  for k in 0..16 { fraction[k] = fractions[Int(fraction[k])] }
  var text = [u64(0); 16], sizes = [u32(0); 16]
  for k in 0..16 {
    text[k] = (u64(whole[k]) | (u64(fraction[k]) << 32)) >> Int(8 * padding[k])
  }

  for k in 0..16 { sizes[k] = 8 - padding[k] }
  (text, sizes)
}

// Returns how many spaces come before a short length in `wholes`.
inline fn padding_of(millimeters: i32) -> u32 {
  if (millimeters >= 100_000) | (millimeters <= -10_000) { return 0 }
  if (millimeters >= 10_000) | (millimeters < 0) { 1 } else { 2 }
}

// Returns false if any of the lengths isn't short.
simd fn Layout.plan(edit self, head_size: u8, places: Places, run: [Reading]) -> Bool {
  require run.size == run_size

  simd.enable_gathers()
  simd512.enable()
  var long: u16 = 0
  for first in 0..run_size by 16 {
    var levels = [i32(0); 16], clearances = [i32(0); 16]
    for k in 0..16 {
      levels[k] = readings.level_of(run[first + k])
      clearances[k] = readings.clearance_of(run[first + k], places.dikes[first + k])
    }

    long |= ~masks.bitmask_x16(k => is_short(levels[k]) & is_short(clearances[k]))
    (level, level_size) = spell(levels)
    (clearance, clearance_size) = spell(clearances)
    for k in 0..16 {
      (@level[first + k], @clearance[first + k]) = (level[k], clearance[k])
    }

    for k in 0..16 {
      level_at = u32(head_size) + u32(places.sizes[first + k])
      clearance_at = level_at + level_size[k]
      status_at = clearance_at + clearance_size[k]
      @level_at[first + k] = u8(level_at)
      @clearance_at[first + k] = u8(clearance_at)
      @status_at[first + k] = u8(status_at)
      @size[first + k] = u8(status_at + statuses.sizes[readings.status_of(run[first + k])])
    }
  }

  long == 0
}

// Returns how many bytes it has written.
simd fn Layout.put_rows(
  self,
  head: [u8; 48],
  head_size: u8,
  places: Places,
  run: [Reading],
  edit out: [u8],
) -> Size {
  require run.size <= run_size

  var at: Size = 0, start = [u8(0); 16]
  for k in 0..16 { start[k] = head[k] }
  for i, reading in run {
    edit row = out[at..at + row_room]
    for k in 0..16 { row[k] = start[k] }
    if head_size > 16 { row[16..48].copy_from(head[16..]) }
    row[Int(head_size)..][..32].copy_from(places.cells[i])
    row.store_le64(@level_at[i], @level[i])
    row.store_le64(@clearance_at[i], @clearance[i])
    row[Int(@status_at[i])..][..16].copy_from(statuses.texts[readings.status_of(reading)])
    at += @size[i]
  }

  at
}

// The slow way, for lengths of any size.
fn any_row(head: [u8], places: Places, i: Int, reading: Reading) -> List<u8> {
  var row = List<u8>()
  row.reserve(row_room)
  row.extend(head)
  row.extend(places.cells[i][..Int(places.sizes[i])])
  for length in [readings.level_of(reading), readings.clearance_of(reading, places.dikes[i])] {
    units.add_millimeters(edit row, length)
    row.push(',')
  }

  status = readings.status_of(reading)
  row.extend(statuses.texts[status][..Int(statuses.sizes[status])])
  row
}
