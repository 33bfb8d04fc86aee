// Writes the merged series and the list of its gaps, as CSV.
import ./blocks { Block }
import ./merging { Merged, gap, main_source }
import ./sensors { Setup }
import ./tally { Gap }

pub const header = "time,value,source\n"

// The upper limit is `to_fixed`'s.
pub type Decimals = Int where 0 <= it <= 100

// Text up to this long is copied by one vector move, along with whatever follows it. The excess is
// overwritten by what's written next.
const wide = 32

// A text with enough zeros after it to be copied that way.
type Padded { bytes: List<u8>, size: Size }

fn Padded.new(text: Str) -> Padded {
  Padded { bytes: concat([text, [u8(0); wide]]), size: text.size }
}

pub type Style {
  endings: List<Padded>,  // what follows the value, for each source
  gap_ending: Padded,
  decimals: Decimals?,
}

pub fn Style.new(setup: Setup, decimals: Decimals?) -> Style {
  Style {
    endings: setup.sensor_columns().map(name => Padded(",{blocks.csv_cell(name)}\n")),
    gap_ending: Padded(",{sensors.gap_label}\n"),
    decimals,
  }
}

const zero_characters = ascii_set("-0.")

// With no `decimals`, it has the fewest digits that read back as the same F64.
fn replacement_text(value: F64, decimals: Decimals?) -> Text {
  text = if decimals is some(places) { value.to_fixed(places) } else { "{value}" }
  if text.skip(0, zero_characters) == text.size { text.trim_prefix("-") } else { text }
}

// Sensors round their readings, so the same few replacements come up again and again. This keeps
// the text of recent ones, each in the slot that its bits pick.
pub type Recent { slots: List<Spelling> = [] }
data Spelling { bits: u64, size: Size, text: [u8; wide] }

const slot_bits = 10

pub fn Recent.new() -> Recent { Recent {} }

// Output so far. The bytes past `size` are room to write in.
type Sink { bytes: List<u8>, size: Size = 0 }

inline fn Sink.add(edit self, text: [u8], start: Int, end: Int) {
  if @size + (end - start) + wide > @bytes.size { @bytes.grow_by(end - start + 4096, 0) }

  if end - start <= wide and start + wide <= text.size {
    @bytes[@size..@size + wide].copy_from(text[start..start + wide])
  } else {
    @bytes[@size..@size + (end - start)].copy_from(text[start..end])
  }

  @size += end - start
}

inline fn Sink.add_replacement(edit self, value: F64, decimals: Decimals?, edit recent: Recent) {
  // No replacement is NaN, so that marks an empty slot.
  if recent.slots.is_empty() {
    recent.slots.grow_to(1 << slot_bits, Spelling {
      bits: F64.nan().bits(),
      size: 0,
      text: [0; wide],
    })
  }

  bits = value.bits()
  edit slot = recent.slots[Int((bits *% 0x9e37_79b9_7f4a_7c15) >> (64 - slot_bits))]
  if slot.bits != bits {
    text = replacement_text(value, decimals)
    if text.size > wide { return @add(text, 0, text.size) }
    (slot.bits, slot.size) = (bits, text.size)
    slot.text[..text.size].copy_from(text)
  }

  @add(slot.text, 0, slot.size)
}

// Writes rows from the moment `from`, for as long as they're the main sensor's, each part of them
// is short and there's room. It returns the moment that it stopped at. Nearly every row is written
// here, by a loop that makes no call.
inline fn Sink.add_usual_rows(
  edit self,
  block: Block,
  sources: [Int],
  from: Size,
  ending: Padded,
  span: fn(Int) -> (Size, Int),
) -> Size {
  if ending.size > wide { return from }
  text = block.cells.text[..]
  edit out = @bytes[..]
  var label = [u8(0); wide]
  label.copy_from(ending.bytes[..wide])
  var moment = from, row = from * block.cells.per_row, at = @size
  while moment < sources.size and sources[moment] == main_source and at < out.size - 3 * wide {
    (time, time_end) = span(row + block.time_column)
    (main, main_end) = span(row + block.main_column)
    (time_size, main_size) = (time_end - time, main_end - main)
    if not (0 <= time_size <= wide and 0 < main_size <= wide / 2) { break }
    if time > text.size - wide or main > text.size - wide { break }
    if text[main] <= ' ' or text[main_end - 1] <= ' ' { break }

    out[at..at + wide].copy_from(text[time..time + wide])
    out[at + time_size] = ','
    at += time_size + 1
    out[at..at + wide / 2].copy_from(text[main..main + wide / 2])
    at += main_size
    out[at..at + wide].copy_from(label)
    at += ending.size
    moment += 1
    row += block.cells.per_row
  }

  @size = at
  moment
}

// The rows overwrite `spare`. `recent` can only be used with one style.
pub simd fn rows(
  block: Block,
  merged: Merged,
  style: Style,
  take spare: List<u8>,
  edit recent: Recent,
) -> List<u8> {
  (cells, sources) = (block.cells, merged.sources[..])
  var out = Sink { bytes: spare }, moment: Size = 0
  if out.bytes.is_empty() { out.bytes.reserve_exact(cells.text.size * 5 / 4) }
  while moment < sources.size {
    if sources[moment] == main_source {
      moment = if cells.are_bare() {
        out.add_usual_rows(block, sources, moment, style.endings[0], cell => cells.bare_span(cell))
      } else {
        out.add_usual_rows(block, sources, moment, style.endings[0], cell => cells.span(cell))
      }

      if moment == sources.size { break }
    }

    // The time's separator is copied with it, and made a comma.
    (time, time_end) = cells.span(moment * cells.per_row + block.time_column)
    out.add(cells.text, time, time_end + 1)
    out.bytes[out.size - 1] = ','

    source = sources[moment]
    if source == main_source {
      number = block.main_text(moment)
      out.add(number, 0, number.size)
    } else if source != gap {
      out.add_replacement(merged.values[moment], style.decimals, edit recent)
    }

    ending = if source == gap { style.gap_ending } else { style.endings[source] }
    out.add(ending.bytes, 0, ending.size)
    moment += 1
  }

  out.bytes.truncate(out.size)
  out.bytes
}

pub const gaps_header = "first_time,last_time,moments\n"

// The rows of gaps are kept in pages, so that none has to move as more are added.
pub data GapRows { pages: List<List<u8>> = [] }

const page_bytes = 32 * 1024

pub fn GapRows.add(edit self, run: Gap) {
  longest = run.first_time.size + run.last_time.size + 24
  if (@pages.last()?.size else page_bytes) + longest > page_bytes {
    @pages.push([])
    @pages[@pages.size - 1].reserve_exact(page_bytes)
  }

  edit out = @pages[@pages.size - 1]
  out.extend(run.first_time)
  out.push(',')
  out.extend(run.last_time)
  out.push(',')
  out.extend_number(run.end - run.start, 10)
  out.push('\n')
}
