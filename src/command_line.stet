// The command's options. The comments on them are its --help.
import cli
import ./output

// Builds one clean series from a main sensor and its backups, and labels each value's source.
pub data Options {
  sensors: cli.File,           // JSON with each sensor's range and units, in order of trust
  readings: cli.File,          // CSV with a row for each moment
  out: cli.File?,              // write the merged series here, and not to standard output
  gaps: cli.File?,             // list the gaps that remain here
  fills: cli.File?,            // record each run of replacements here, with its offsets
  append: Bool,                // add to the end of those files, with no second header
  decimals: output.Decimals?,  // round each replacement to N places
  quiet: Bool,                 // print no summary
} where out is not none or not append, "--append needs -o"

pub Options is cli.Cli {
  sensors as "SENSORS", readings as "READINGS", out as "-o --out", quiet as "-q --quiet"
}
