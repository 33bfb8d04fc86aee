// Writes the merged series and the list of its gaps, as CSV.
import ./blocks { Block }
import ./merging { Merged, gap, main_source }
import ./sensors { Setup }
import ./tally { Gap }

pub const header = "time,value,source\n"

// The upper limit is `to_fixed`'s.
pub type Decimals = Int where 0 <= it <= 100

pub type Style {
  endings: List<Text>,  // what follows the value, for each source
  decimals: Decimals?,
}

pub fn Style.new(setup: Setup, decimals: Decimals?) -> Style {
  Style { endings: setup.sensor_columns().map(name => ",{blocks.csv_cell(name)}\n"), decimals }
}

// With no `decimals`, it has the fewest digits that read back as the same F64.
fn replacement_text(value: F64, decimals: Decimals?) -> Text {
  text = if decimals is some(places) { value.to_fixed(places) } else { "{value}" }
  if text.to_float() == 0.0 { text.trim_prefix("-") } else { text }
}

pub fn rows(block: Block, merged: Merged, style: Style) -> List<u8> {
  var out = List<u8>()
  for moment, source in merged.sources {
    if source == main_source {
      out.extend(block.time(moment))
      out.push(',')
      out.extend(block.main_text(moment))
      out.extend(style.endings[source])
    } else if source == gap {
      out.extend(block.time(moment))
      out.extend(",,{sensors.gap_label}\n")
    } else {
      out.extend(block.time(moment))
      out.push(',')
      out.extend(replacement_text(merged.values[moment], style.decimals))
      out.extend(style.endings[source])
    }
  }

  out
}

pub const gaps_header = "first_time,last_time,moments\n"

pub fn add_gap_row(edit out: List<u8>, run: Gap) {
  out.extend(run.first_time)
  out.push(',')
  out.extend(run.last_time)
  out.push(',')
  out.extend_number(run.end - run.start, 10)
  out.push('\n')
}
