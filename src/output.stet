// Writes the merged series as CSV.
import ./blocks { Block }
import ./cells { Cells }
import ./merging { Merged, gap, main_source }
import ./sensors { Setup }

pub const header = "time,value,source\n"

// The upper limit is `to_fixed`'s.
pub type Decimals = Int where 0 <= it <= 100

// Text up to this long is copied by one vector move, along with whatever follows it. The excess is
// overwritten by what's written next.
const wide = 32

// A text with enough zeros after it to be copied that way.
type Padded { bytes: List<u8>, size: Size }

spec fn Padded.text(self) -> [u8] { @bytes[..min(@size, @bytes.size)] }

fn Padded.new(text: Str) -> Padded {
  claim result.text() == text.bytes

  Padded { bytes: concat([text, [u8(0); wide]]), size: text.size }
}

pub type Style {
  pub readonly labels: List<Text>,  // each source's name, as a CSV cell
  endings: List<Padded>,            // what follows the value, for each source
  gap_ending: Padded,
  decimals: Decimals?,
}

spec fn Style.ending(self, source: Int) -> [u8] {
  if source == gap { return @gap_ending.text() }
  if @endings.get(source) is some(ending) { ending.text() } else { [] }
}

pub fn Style.new(setup: Setup, decimals: Decimals?) -> Style {
  // Each source is labelled with its own sensor's name.
  claim result.ending(main_source) == ",{blocks.csv_cell(setup.main.column)}\n".bytes
  claim every index, backup in setup.backups {
    result.ending(index + 1) == ",{blocks.csv_cell(backup.column)}\n".bytes
  }

  claim result.ending(gap) == ",gap\n".bytes and result.decimals == decimals

  labels = setup.sensor_columns().map(name => blocks.csv_cell(name))
  Style {
    labels,
    endings: labels.map(label => Padded(",{label}\n")),
    gap_ending: Padded(",{sensors.gap_label}\n"),
    decimals,
  }
}

const zero_characters = ascii_set("-0.")

// With no `decimals`, it has the fewest digits that read back as the same F64.
pub fn replacement_text(value: F64, decimals: Decimals?) -> Text {
  text = if decimals is some(places) { value.to_fixed(places) } else { "{value}" }
  if text.skip(0, zero_characters) == text.size { text.trim_prefix("-") } else { text }
}

// The plain version of a row. The time and the main sensor's number are the input's own bytes.
spec fn plain_row(block: Block, merged: Merged, style: Style, moment: Int) -> [u8] {
  source = merged.sources.get(moment) else return []
  value = if source == main_source {
    block.cell_at(moment, block.main_column).trim()
  } else if source != gap and merged.values.get(moment) is some(replacement) {
    replacement_text(replacement, style.decimals).bytes
  } else {
    []
  }

  block.cell_at(moment, block.time_column) + [','] + value + style.ending(source)
}

// One row for each moment before `end`, in order.
pub spec fn plain_rows(block: Block, merged: Merged, style: Style, end: Int) -> [u8] {
  if end <= 0 { return [] }
  plain_rows(block, merged, style, end - 1) + plain_row(block, merged, style, end - 1)
}

// Sensors round their readings, so the same few replacements come up again and again. This keeps
// the text of recent ones, each in the slot that its bits pick.
pub type Recent { decimals: Decimals? = none, slots: List<Spelling> = [] }
  claim every slot in @slots { slot.is_right(@decimals) }

data Spelling { bits: u64, size: Size, text: [u8; wide] }

spec fn Spelling.is_right(self, decimals: Decimals?) -> Bool {
  @size <= wide and @text[..@size] == replacement_text(F64.from_bits(@bits), decimals).bytes
}

// Returns none if the text is too long to keep.
fn Spelling.of(value: F64, text: Str) -> Spelling? {
  if text.size > wide { return none }
  var spelling = Spelling { bits: value.bits(), size: text.size, text: [0; wide] }
  spelling.text[..text.size].copy_from(text)
  spelling
}

const slot_bits = 10

pub fn Recent.new() -> Recent { Recent {} }

// Starts afresh, unless it's already set up for these `decimals`.
fn Recent.prepare(edit self, decimals: Decimals?) {
  claim @decimals == decimals

  if @decimals == decimals and not @slots.is_empty() { return }
  unused = Spelling.of(F64.nan(), replacement_text(F64.nan(), decimals)) else panic("NaN is short")
  self = Recent { decimals, slots: List.filled(1 << slot_bits, unused) }
}

// Output so far. The bytes past `size` are room to write in.
type Sink { bytes: List<u8>, size: Size = 0 }

spec fn Sink.holds(self, text: [u8]) -> Bool { @size <= @bytes.size and @bytes[..@size] == text }
spec fn Sink.text(self) -> [u8] { @bytes[..min(@size, @bytes.size)] }

inline fn Sink.add(edit self, text: [u8], start: Int, end: Int) {
  claim if old @size <= old @bytes.size and 0 <= start <= end <= text.size {
    @holds((old self).text() + text[start..end])
  }

  if @size + (end - start) + wide > @bytes.size { @bytes.grow_by(end - start + 4096, 0) }

  if end - start <= wide and start + wide <= text.size {
    @bytes[@size..@size + wide].copy_from(text[start..start + wide])
  } else {
    @bytes[@size..@size + (end - start)].copy_from(text[start..end])
  }

  @size += end - start
}

inline fn Sink.add_replacement(edit self, value: F64, edit recent: Recent) {
  claim recent.decimals == old recent.decimals
  claim if old @size <= old @bytes.size {
    @holds((old self).text() + replacement_text(value, recent.decimals).bytes)
  }

  (bits, decimals) = (value.bits(), copy recent.decimals)
  edit slot = recent.slots[Int((bits *% 0x9e37_79b9_7f4a_7c15) >> (64 - slot_bits))]
  if slot.bits != bits {
    text = replacement_text(value, decimals)
    slot = Spelling.of(value, text) else return @add(text, 0, text.size)
  }

  @add(slot.text, 0, slot.size)
}

// `is_bare` is a constant wherever this is inlined.
inline fn span(cells: Cells, cell: Int, is_bare: Bool) -> (Size, Int) {
  claim if cells.is_sound() and (cells.are_bare() or not is_bare) {
    result.0 <= result.1 < cells.text.size
      and cells.text[result.0..result.1] == cells.contents(cell)
  }

  if is_bare { cells.bare_span(cell) } else { cells.span(cell) }
}

// Writes rows from the moment `from`, for as long as they're the main sensor's, each part of them
// is short and there's room. It returns the moment that it stopped at. Nearly every row is written
// here, by a loop that makes no call.
inline fn Sink.add_usual_rows(
  edit self,
  block: Block,
  merged: Merged,
  style: Style,
  from: Size,
  is_bare: Bool,
) -> Size {
  proved require from <= merged.sources.size, not is_bare or block.cells.are_bare()
  claim result <= merged.sources.size
  claim if block.cells.is_sound() and (old self).holds(plain_rows(block, merged, style, from)) {
    @holds(plain_rows(block, merged, style, result))
  }

  (sources, ending) = (merged.sources[..], style.endings[main_source])
  if ending.size > wide { return from }
  text = block.cells.text[..]
  edit out = @bytes[..]
  var label = [u8(0); wide]
  label.copy_from(ending.bytes[..wide])
  var moment = from, row = from * block.cells.per_row, at = @size
  while moment < sources.size and sources[moment] == main_source and at < out.size - 3 * wide {
    invariant moment <= sources.size and row == moment * block.cells.per_row
    invariant if block.cells.is_sound()
        and (old self).holds(plain_rows(block, merged, style, from)) {
      at <= out.size and out[..at] == plain_rows(block, merged, style, moment)
    }

    (time, time_end) = span(block.cells, row + block.time_column, is_bare)
    (main, main_end) = span(block.cells, row + block.main_column, is_bare)
    (time_size, main_size) = (time_end - time, main_end - main)
    if not (0 <= time_size <= wide and 0 < main_size <= wide / 2) { break }
    if time > text.size - wide or main > text.size - wide { break }
    if text[main] <= ' ' or text[main_end - 1] <= ' ' { break }

    out[at..at + wide].copy_from(text[time..time + wide])
    out[at + time_size] = ','
    at += time_size + 1
    out[at..at + wide / 2].copy_from(text[main..main + wide / 2])
    at += main_size
    out[at..at + wide].copy_from(label)
    at += ending.size
    moment += 1
    row += block.cells.per_row
  }

  @size = at
  moment
}

// The rows overwrite `spare`.
pub simd fn rows(
  block: Block,
  merged: Merged,
  style: Style,
  take spare: List<u8>,
  edit recent: Recent,
) -> List<u8> {
  claim if block.cells.is_sound() {
    result == plain_rows(block, merged, style, merged.sources.size)
  }

  recent.prepare(style.decimals)
  (cells, sources) = (block.cells, merged.sources[..])
  var out = Sink { bytes: spare }, moment: Size = 0
  if out.bytes.is_empty() { out.bytes.reserve_exact(cells.text.size * 5 / 4) }
  while moment < sources.size {
    invariant moment <= sources.size and recent.decimals == style.decimals
    invariant if cells.is_sound() { out.holds(plain_rows(block, merged, style, moment)) }

    if sources[moment] == main_source {
      moment = if cells.are_bare() {
        out.add_usual_rows(block, merged, style, moment, true)
      } else {
        out.add_usual_rows(block, merged, style, moment, false)
      }

      if moment == sources.size { break }
    }

    // The time's separator is copied with it, and made a comma.
    (time, time_end) = cells.span(moment * cells.per_row + block.time_column)
    out.add(cells.text, time, time_end + 1)
    out.bytes[out.size - 1] = ','

    source = sources[moment]
    if source == main_source {
      number = block.main_text(moment)
      out.add(number, 0, number.size)
    } else if source != gap {
      out.add_replacement(merged.values[moment], edit recent)
    }

    ending = if source == gap { style.gap_ending } else { style.endings[source] }
    out.add(ending.bytes, 0, ending.size)
    moment += 1
  }

  out.bytes.truncate(out.size)
  out.bytes
}
