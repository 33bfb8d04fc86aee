// Tells the analyst what each sensor contributed, and what was learned about it.
import printf
import ./fills { Spread }
import ./offsets { Offset }
import ./sensors { Setup }
import ./tally { Tally }

// Six significant digits hide the noise of binary arithmetic, whatever the units.
fn rounded(offset: F64) -> Text { printf.format_double(offset, 'g', 6) }

fn describe(offset: Offset) -> Text {
  match offset {
    :learned(amount, moments) =>
      "offset {rounded(amount)}, learned from {moments.with_noun("moment")}"
    :fallback(amount) => "offset {amount}, its fallback, since none could be learned"
    :unneeded => "never valid"
  }
}

pub fn text(setup: Setup, learned: [Offset], total: Tally, spreads: [Spread?]) -> Text {
  var summary = "{setup.main.column}: {total.by_source[0].with_noun("value")} kept\n"
  for index, backup in setup.backups {
    supplied = total.by_source[index + 1].with_noun("value")
    summary.add("{backup.column}: {supplied} supplied; {describe(learned[index])}")
    if spreads[index] is some(local) {
      summary.add("; local offsets {rounded(local.least)} to {rounded(local.greatest)}")
    }

    summary.add("\n")
  }

  missing = total.missing()
  summary.add("{missing.with_commas()} of {total.moments.with_noun("moment")} still missing")
  summary.add(", in {total.gap_count.with_noun("gap")}")
  summary
}
