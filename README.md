# fill-gaps

Builds one clean series from a main sensor and its backups. It replaces missing or implausible readings, and records where every value came from.

## Try it

    stet build -o tmp/fill-gaps
    tmp/fill-gaps demo/sensors.json demo/readings.csv --decimals 2 --gaps tmp/gaps.csv

The demo has three thermometers, which read in °C, °F and tenths of a kelvin. Its readings are on the left, and the output is on the right.

    time,roof,mast,shed        time,value,source
    06:00,10.0,50.9,2820       06:00,10.0,roof
    06:10,10.5,51.8,2825       06:10,10.5,roof
    06:20,,52.7,2830           06:20,11.00,mast
    06:30,-9999,0,2835         06:30,11.50,shed
    06:40,85.0,54.5,2840       06:40,12.00,mast
    06:50,NA,ERR,65535         06:50,,gap
    07:00,,,                   07:00,,gap
    07:10,13.5,57.2,2855       07:10,13.5,roof
    07:20,14.0,58.1,           07:20,14.0,roof

tmp/gaps.csv lists each run of moments that's still missing:

    first_time,last_time,moments
    06:50,07:00,2

A summary goes to standard error:

    roof: 4 values kept
    mast: 2 values supplied; offset -0.5, learned from 4 moments
    shed: 1 value supplied; offset 1.15, learned from 3 moments
    2 of 9 moments still missing, in 1 gap

## Usage

    fill-gaps SENSORS READINGS [-o FILE] [--gaps FILE] [--decimals N] [--quiet]

READINGS is CSV with a header, and a row for each moment. To read a pipe, name `/dev/stdin`. A cell that isn't a number, such as an empty one or `ERR`, is a dropout.

SENSORS is JSON, like [demo/sensors.json](demo/sensors.json). It has the `time_column`, the `main` sensor, and any number of `backups`, with the most trusted first. Each sensor has these fields:

| Field | Meaning |
|-|-|
| `column` | Its column in READINGS, which is also its source label. |
| `min`, `max` | Its plausible range, in its own units. Both ends are valid. |
| `failure_codes` | Optional. Numbers that it writes when it fails. |
| `zero`, `scale` | Optional, for a backup. `(reading - zero) * scale` is in the main sensor's units. |
| `fallback_offset` | Optional, for a backup. The offset to use if it's never valid when the main sensor is. Without one, such a run is refused. |

A backup's offset is the median of the main reading less its own converted one, over the moments when both were valid. A replacement is the converted reading plus that offset. It's written in full, unless `--decimals` rounds it. An exact tie goes away from zero, so 1.125 becomes 1.13. It's the 64-bit float that's rounded, and 1.005 is held as a little less, so that becomes 1.00. The main sensor's valid readings are copied digit for digit.

The exit code is 0 even if gaps remain. It's 1 for a mistake in an input, 2 for a wrong option or a file that can't be read, and 3 if output couldn't be written. [NOTES.md](NOTES.md) has the finer rules.

## Speed

Numbers are parsed in vector lanes, 64 at a time, and screened, corrected and chosen 16 at a time, on all cores. A file is read twice: once to check it and learn the offsets, and again to write the series. A few files take another reading, such as those with line breaks inside cells.

These are for one-second readings from three sensors, with the series and the gaps saved to disk, on a shared four-core Xeon whose times vary by about a fifth. `--decimals 2` takes the same time. `bench/time.sh [DAYS]` makes the load and times it.

| Readings | Time | Peak memory |
|-|-|-|
| One year: 31.5 million rows, 1.2 GB | 0.65 s | 15 MB |
| Five years: 5.9 GB | 3.3 s | 19 MB |

The input was in the system's cache. Just writing and syncing a year's output takes that disk 0.4 s.

Some things take more memory. A pipe can't be read twice, so all of it is held. The list for `--gaps` is held until the series has been saved. And the differences near each median are kept, which adds up if they have so many digits that they seldom repeat.

A row is also held whole, so a file whose row never ends takes about twice its own size before it's refused. One stray quote does that, and so do lines that end with just a carriage return. A quote on line 5 of a 352 MB file took about 700 MB, where the sound file takes 14 MB.

## What's proved, and what's tested

Proved of the vector code, for any numbers and any count of backups, on every call that returns:
- A valid main reading is chosen, bit for bit.
- Otherwise the value is the most trusted valid backup's reading, converted and then corrected by the offset that it's given. If there's none, the moment is marked as a gap.
- Every moment gets one value and one source label, and the labels are exactly those of a plain version, `plain_source` in src/merging.stet.
- The differences that an offset is learned from are those of just the moments when both sensors were valid.

Only tested:
- Reading the two inputs, which when writing skips backups that the main sensor makes needless. Also taking the median, handing each backup its own settings and offset, and writing the series, the gaps and the summary. The fast parser is compared with a general CSV reader, and the whole command with a second plain version, on generated files. The built program is checked on two million moments.
- That a file that's edited between its two readings is noticed.
- That no input is overwritten, and that a kill, a power cut or a failing disk leaves each output file old or new, but never partial.

Indexes and integer arithmetic that the compiler couldn't prove safe are checked at run time.
