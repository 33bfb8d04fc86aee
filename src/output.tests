import random
import ./blocks { Layout, Piece }
import ./plain
import ./scanning
import ./sensors { Backup, Main }

test replacement_text {
  21.5, none      => "21.5"
  0.1 + 0.2, none => "0.30000000000000004"
  -0.0, none      => "0"
  21.5, 2         => "21.50"
  -21.5, 0        => "-22"
  1.125, 2        => "1.13"
  -1.125, 2       => "-1.13"
  2.5, 0          => "3"
  1.005, 2        => "1.00"  // As an F64, it's just under the tie.
  -0.004, 2       => "0.00"
  -0.006, 2       => "-0.01"
}

test "an unrounded replacement reads back as the same number" (value: F64) {
  if value.is_finite() { expect replacement_text(value, none).to_float() == value }
}

test "rows match the plain version's, however long their parts are" (seed: u64, moments: u8) {
  var rng = random.new(seed)
  names = ["a".repeat(1 + rng.below(40)), "b".repeat(1 + rng.below(40))]
  decimals: Decimals? = if rng.chance(0.5) { rng.below(40) } else { none }
  quote = if rng.chance(0.3) { `"` } else { "" }
  line_ending = if rng.chance(0.3) { "\r\n" } else { "\n" }

  var input = "", expected = "", merged = Merged { values: [], sources: [] }
  for _ in 0..=moments {
    time = "2026-01-01T00:00:00.123456789+01:00".first_bytes(rng.below(36))
    main = "12.345678901234567890123456789012345".first_bytes(1 + rng.below(35))
    (before, after) = (" ".repeat(Int(rng.chance(0.1))), "\t".repeat(Int(rng.chance(0.1))))
    input.add("{quote}{before}{main}{after}{quote},0,{quote}{time}{quote}{line_ending}")

    (source, value) = ([gap, 0, 0, 0, 1, 1][rng.below(6)], F64(rng.below(200) - 100) / 30.0)
    merged.sources.push(source)
    merged.values.push(value)
    expected.add(plain.row(time, main, value, source, names, decimals))
  }

  setup = Setup {
    time_column: "t",
    main: Main { column: names[0], min: 0.0, max: 99.0 },
    backups: [Backup { column: names[1], min: 0.0, max: 9.0 }],
  }

  layout = Layout { names: [names[0], names[1], "t"], time: 2, main: 0, backups: [1] }
  piece = Piece { bytes: input.bytes, first_line: 1 }
  style = Style(setup, decimals)
  var recent = Recent()
  expect rows(scanning.parse(piece, layout), merged, style, [], edit recent) == expected.bytes

  // It's the same over a used list, and with the spellings of the first time.
  used = List.filled(rng.below(9000), u8('x'))
  expect rows(blocks.parse(piece, layout), merged, style, used, edit recent) == expected.bytes
}
