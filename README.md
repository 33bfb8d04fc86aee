# fill-gaps

fill-gaps is a command for an analyst who has several sensors measuring the same thing. One is the main sensor, and the others are its backups. Each has its own units, dropouts and codes for failure.

The command builds one clean series from them. It keeps every valid reading of the main sensor as it was written. Where that sensor's reading is missing or implausible, it takes the most trusted backup that's valid, converts its units, and corrects it by an offset that it has learned from the times when both worked. It labels each value with its source, and marks the moments that no sensor covers as gaps.

## Try it

The demo has three thermometers, which read in °C, °F and tenths of a kelvin. You give the command two files. The first, SENSORS, describes each sensor, with the most trusted backup first. This is demo/sensors.json:

```json
{
  "time_column": "time",
  "main": {"column": "roof", "min": -40, "max": 50, "failure_codes": [-9999]},
  "backups": [
    {"column": "mast", "min": -40, "max": 122, "failure_codes": [0],
     "zero": 32, "scale": 0.5555555555555556},
    {"column": "shed", "min": 2330, "max": 3230, "zero": 2731.5, "scale": 0.1}
  ]
}
```

The second, READINGS, has a row for each moment, and a column for each sensor. This is demo/readings.csv:

```
time,roof,mast,shed
06:00,10.0,50.9,2820
06:10,10.5,51.8,2825
06:20,,52.7,2830
06:30,-9999,0,2835
06:40,85.0,54.5,2840
06:50,NA,ERR,65535
07:00,,,
07:10,13.5,57.2,2855
07:20,14.0,58.1,
```

Build the command and run it, from the top of this project:

```sh
stet build -o tmp/fill-gaps
tmp/fill-gaps demo/sensors.json demo/readings.csv --decimals 2 --gaps tmp/gaps.csv
```

It prints the merged series. The roof's reading is missing at 06:20, is a failure code at 06:30 and is out of range at 06:40, so backups supply those three.

```
time,value,source
06:00,10.0,roof
06:10,10.5,roof
06:20,11.00,mast
06:30,11.50,shed
06:40,12.00,mast
06:50,,gap
07:00,,gap
07:10,13.5,roof
07:20,14.0,roof
```

A summary follows on standard error:

```
roof: 4 values kept
mast: 2 values supplied; offset -0.5, learned from 4 moments
shed: 1 value supplied; offset 1.15, learned from 3 moments
2 of 9 moments still missing, in 1 gap
```

And tmp/gaps.csv lists each run of moments that's still missing:

```
first_time,last_time,moments
06:50,07:00,2
```

Before you rely on it, read [the limits that could cost you data](#limits-that-could-cost-you-data), and [what's proved and what's only tested](#whats-proved-and-whats-only-tested).

## Options

    fill-gaps [options] SENSORS READINGS

| Option | What it does |
|-|-|
| `-o FILE`, `--out FILE` | It saves the merged series in this file, and doesn't print it. |
| `--gaps FILE` | It lists the gaps that remain in this file. |
| `--fills FILE` | It writes [a record of the replacements](#the-record-of-fills), with their offsets, in this file. |
| `--append` | It [adds to the end of those files](#adding-each-nights-rows), with no second header. It needs `-o`. |
| `--decimals N` | It rounds each replacement to N places, from 0 to 100. |
| `-q`, `--quiet` | It prints no summary. |
| `-h`, `--help` | It prints these options. |

The series is written first, then the gaps, and then the record. Both lists may go to one stream, such as `/dev/stdout`. Any of the outputs, or all three, may go to `/dev/null`. To read a pipe, name `/dev/stdin`, though that doesn't work if it's a socket.

The exit code is 0 even if gaps remain. It's 1 for a mistake in an input, 2 for a wrong option or a file that can't be read or added to, and 3 if output couldn't be written. [NOTES.md](NOTES.md) has the finer rules.

## SENSORS

SENSORS is JSON. It has the `time_column`, the `main` sensor, and any number of `backups`, with the most trusted first. Each sensor has these fields:

| Field | Meaning |
|-|-|
| `column` | Its column in READINGS, which is also its source label. |
| `min`, `max` | Its plausible range, in its own units. Both ends are valid. |
| `failure_codes` | Optional. Numbers that it writes when it fails. |
| `zero`, `scale` | Optional, for a backup. `(reading - zero) * scale` is in the main sensor's units. |
| `fallback_offset` | Optional, for a backup. The offset to use if it's never valid when the main sensor is. Without one, such a run is refused. |
| `window` | Optional, for a backup. A whole number from 1 to 100,000, which makes its offset follow drift, as described below. |

A backup's offset is the median of the main reading less its own converted one, over the moments when both were valid. A replacement is the converted reading plus that offset. It's written in full, unless `--decimals` rounds it. An exact tie goes away from zero, so 1.125 becomes 1.13. It's the 64-bit float that's rounded, and 1.005 is held as a little less, so that becomes 1.00. The main sensor's valid readings are copied digit for digit.

## READINGS

READINGS is CSV with a header, and a row for each moment.

A sensor's cell that isn't a number is a dropout, such as an empty one, `ERR`, `"E4,2"`, `1.2.3` or `"1 013,25"`. But if it would be a number with its commas removed and each Unicode minus (U+2212) made a plain one, as `"1,000.25"`, `"21,5"` and `−5` would, the run is refused, with the line, the column and the cell. That goes for every sensor at every moment, and not for times or other columns.

Two kinds of row are skipped, like an empty line. They're in no output and no count, and a gap that runs across one is one gap.
- **An empty row,** whose cells are all empty or just spaces.
- **A repeated header,** as after `cat jan.csv feb.csv`. A later row is a header if its time cell is the time column's name, even an empty name. If any of its cells differs from the first header's, the run is refused. Quoting, spaces around a name and a byte-order mark at the row's start are ignored.

Any other row is a moment, even if it has no time.

Two stray quotes in one column, such as ditto marks, make one quoted cell of the rows between them. So a moment's row that runs over several lines is refused, with the line where it starts, if each of those lines has exactly one comma fewer than the header has cells. Commas inside quotes count too, and empty lines are passed over. Any other row with quoted line breaks is read as CSV. The rule only counts commas, so a real note is refused if its lines happen to have just that many, until you add a comma to it or take one out.

## Offsets that follow drift

A backup may drift, so that no single offset is right for the whole file. Its *shared moments* are those when both it and the main sensor are valid. If it has a `window`, each value that it supplies is corrected by the shared moments around it. At moment `i`:

- `before` is the median difference over its nearest `window` shared moments before `i`, or all of those if there are fewer. `after` is the same after `i`. They reach across other outages, however far.
- The offset is `before + (after - before) * ((i - p) / (q - p))`, where `p` and `q` are its nearest shared moments on each side. Positions count moments, and not skipped rows or times.
- If only one side has shared moments, that side's median is the offset. If neither has, it needs a `fallback_offset`.

Its line in the summary then ends with the least and the greatest that were applied, as in `; local offsets -0.5 to 1.25`.

### Choosing a window

A window counts shared moments, so 3,600 is an hour of one-second readings, or two hours if the main sensor drops every other one. That's a good place to start.

- **Make it long enough to quiet the noise.** If the differences scatter independently by σ, a median of `window` of them scatters by about 1.25 σ / √`window`. For 0.14 °C, that's 0.02 °C at 60, and 0.003 °C at 3,600.
- **Keep it short beside the drift.** Each side's median shows the offset about half a window away from the outage, so it misses a recalibration that's closer than that. One that happens during an outage is spread over all of it.
- **Check it in the record.** If `before` and `after` often disagree across short outages, the window is too short for the noise, or too long for the drift.
- **Make it outlast a failing main sensor,** as [the limits](#limits-that-could-cost-you-data) explain.

## The record of fills

`--fills FILE` works with or without windows. It has a row for each whole run of moments that one backup supplied, in order. This gives the demo's mast a window of 2, and prints just the record:

```sh
sed 's/"zero": 32/"window": 2, &/' demo/sensors.json > tmp/window.json
tmp/fill-gaps tmp/window.json demo/readings.csv -q -o /dev/null --fills /dev/stdout
```

```
first_time,last_time,moments,source,first_offset,last_offset,before,after
06:20,06:20,1,mast,-0.49999999999999956,-0.49999999999999956,-0.4999999999999991,-0.5000000000000018
06:30,06:30,1,shed,1.1500000000000004,1.1500000000000004,,
06:40,06:40,1,mast,-0.5000000000000004,-0.5000000000000004,-0.4999999999999991,-0.5000000000000018
```

The offsets are those applied at the run's first and last moments. `before` and `after` are empty if that side has no shared moment, or the backup has no window. Numbers are written in full, even with `--decimals`.

## Adding each night's rows

With `--append`, a run's rows go at the end of each output file, with no second header. Here the demo's readings stand for the first night, and demo/later.csv for the next:

```sh
tmp/fill-gaps demo/sensors.json demo/readings.csv -q --decimals 2 --append -o tmp/year.csv --gaps tmp/year_gaps.csv
tmp/fill-gaps demo/sensors.json demo/later.csv -q --decimals 2 --append -o tmp/year.csv --gaps tmp/year_gaps.csv
cat tmp/year_gaps.csv
```

tmp/year.csv now has all thirteen moments, and the list has both nights' gaps:

```
first_time,last_time,moments
06:50,07:00,2
07:50,07:50,1
```

Each run stands alone. Its offsets and its summary come from its own readings, and a gap that runs past midnight is two rows.

- A file that's missing or empty gets its header and rows. If a file's last line has no line break, it gets one first.
- Any other file's first line must be exactly that output's header, with no byte-order mark or carriage return. If it isn't, the run exits with 2 and names the file, before it writes any output. The rest of the file isn't checked.
- If an output's folder is missing, or two outputs name one new file by any spelling, the run exits with 2 and names it. No file is made or changed.
- A pipe, a device or a stream such as `/dev/stdout` gets just what it gets without `--append`, header included.

Each file gets all of a run's rows or none, since it's copied with the new rows, and then replaced by the copy. So the disk needs room for that copy. Runs that add to one file at the same time take turns. `kill -9` or a power cut can leave a new file empty, which does the next run no harm.

A run that exits with 1 or 2 has made and changed no file, so mend the mistake and run it again. After any other failure, see [the limits](#a-night-left-out-or-added-twice) first.

## Limits that could cost you data

### A wrong result, with exit 0

- **A second header that moves or renames the time column isn't noticed.** It's taken as a moment, and the rows below it are read by the first header's columns.
- **Stray quotes still swallow moments** if any line from the first quote's to the second's has more or fewer commas than a row, or if the first quote is in the header.
- **A last row that's cut inside its last number is taken as whole.** If a logger is still writing it, `5.25` may be kept as `5`, and `--append` makes that permanent.
- **Some numbers in another style are dropouts,** and a backup's value replaces them. Examples are `"1 013,25"`, `"1.013.250,5"`, `5 C`, `–5` with an en dash, and `5` with a no-break space after it.
- **Joining files can make up a gap.** A later file that starts with a byte-order mark and an empty row gives a moment with no value. So does a header with two marks, as when an empty export is joined in. That header isn't compared, so its sensors may have changed places.
- **A main sensor that's wrong but in range just before it fails misleads a small window.** Its wrong readings count as shared moments, and once they're half of a window, they set its median. The same goes for just after it recovers. So make the window well over twice the longest such spell that you expect, and keep the main sensor's range tight.

### Rows lost from a file, with exit 0

- **Another program's rows can be lost from a file that `--append` adds to.** That happens to any that it adds during the save's last sync, or afterwards through a descriptor that it opened before the run. So it is with the run's own summary, if standard error is sent to that file.
- **Another hard link to a file keeps the old contents,** since `--append` replaces the file with a copy.
- **With `--append`, a file whose last row was cut inside quotes takes the new rows into that cell,** for any program that reads it as CSV.
- **After `-o /dev/fd/3 3> out.csv`, whatever your script next writes to that descriptor overwrites the series' start.**
- **After `> out.csv 2> out.csv`, the streams still overwrite each other if the run isn't allowed to open that file itself,** as may happen under `sudo -u`. `2>&1` is always safe.

### A night left out, or added twice

- **The same readings run twice are added twice,** since times aren't compared.
- **If the main sensor is down all night, a run without a `fallback_offset` is refused,** since no offset can be learned. That night is then in neither the series nor the gaps. So give each backup one for nightly runs. The summary of a usual night gives a good value.
- **The files are saved one after another.** If a run is stopped, or exits with 3, any of them may have its rows already. So look at their ends before you run those readings again, and name `/dev/null` in place of any that has them.
- **On a failing disk, a run can say that an output wasn't written when it has its rows.** It exits with 3.
- **A list that can't be written is only found after the series has its rows,** unless its folder is missing. That goes for a read-only folder, and for `--gaps /dev/fd/3 3>> log` once the log has anything in it. The run exits with 3.
- **On a disk that ignores case, `new.csv` and `NEW.csv` are only found to be one file once the first has been saved.** With `--append`, the run then exits with 3.
- **`flock year.csv fill-gaps … --append -o year.csv` waits forever,** and says nothing, since the run needs the lock that its caller holds.

## Speed

Numbers are parsed in vector lanes, 64 at a time, and screened, corrected and chosen 16 at a time, on all cores. A file is read twice: once to check it and learn the offsets, and again to write the series. A few files take another reading, such as those with line breaks inside cells. So does each backup that has a window, on one core at a time.

These are for one-second readings from three sensors, with the series and the gaps saved to disk, on a shared four-core Xeon whose times vary by about a fifth. `--decimals 2` takes the same time. `bench/time.sh [DAYS [LOAD [WINDOW]]]` makes the load and times it.

| Readings | Time | Peak memory |
|-|-|-|
| One year: 31.5 million rows, 1.2 GB | 0.74 s | 15 MB |
| Five years: 5.9 GB | 3.7 s | 19 MB |

Each is the median of 15 runs or more, with the input in the system's cache. Just writing and syncing a year's output takes that disk 0.5 s.

These are for the same year with a window of 3,600 on both backups. Each is the median of 5 runs.

| The main sensor | Time | Peak memory | With `--fills` |
|-|-|-|-|
| Has its usual outages, a tenth of the time | 3.0 s | 16 MB | 4.6 s and 44 MB |
| Also drops every other reading | 2.6 s | 27 MB | 11 s and 1.8 GB |
| Is also down for a month | 2.6 s | 17 MB | 4.5 s and 47 MB |

Windows of 1, 60 and 100,000 took 4 to 6 s, and at most 36 MB. A median that keeps moving is slower: with differences that swing by up to 2 °C within a day, 3,600 took 8 s, and 100,000 took 19 s.

Two other cases are slow. The time grows with the square of the count of backups that have windows, so a million rows took 4.5 s with 20 of them, and 73 s with 100. And a year that's joined from hourly files takes about eight times as long if each starts with a byte-order mark and a quote.

With `--append`, the time also grows with the files that are there. Adding a day to a year's series, which is 1 GB, took 0.7 s and 7 MB. Adding a second year took 1.4 s and 16 MB.

Some things take more memory. A pipe can't be read twice, so all of it is held. The lists for `--gaps` and `--fills` are held until the series has been saved, and the 1.8 GB above is the record's own size. And the differences near each median are kept, which adds up if they have so many digits that they seldom repeat.

A row is also held whole, so a file whose row never ends takes two or three times the size of that row before it's refused, and one of several gigabytes may run out of memory. One stray quote does that, and so do lines that end with just a carriage return, or a long run of zero bytes at the end. A quote on line 5 of a 352 MB file took about 700 MB, where the sound file takes 14 MB. Two stray quotes take four times the size of the rows between them.

## What's proved, and what's only tested

The choice of each value is proved, for any readings and any count of backups. A valid main reading is never altered. Any other value comes from the most trusted backup that's valid, or else the moment is marked as a gap, and the labels match a plain version's. It's also proved that no output goes to a file that's an input, if nobody swaps the files during the run, and that the program reads the contents of no file but its inputs and, with `--append`, its outputs.

Reading the CSV and its numbers is only tested. So are spelling a replacement, making the summary, and saving each file whole or not at all.

### What's proved, in detail

Each stage is proved by itself. No one proof runs from the input's bytes to the output's. These steps at its two ends are only tested, so every item below relies on tests for them:

- Reading SENSORS and the header, finding each row's cells, and reading the numbers in them.
- Passing the finished headers, series and lists to their files or streams, and making the summary.
- Finishing at all. The proofs say what's true of a result, and not that a sound input always gets one.

Each item says what's proved, and then where else its proof stops. A *piece* is a stretch of rows that one core works on.

- **Choosing.** A valid main reading is chosen, bit for bit. Otherwise the value is the most trusted valid backup's reading, converted and then corrected by its offset. If there's none, the moment is marked as a gap. The labels are exactly those of a plain version, `plain_source` in src/merging.stet.
- **Unread backups.** To save time while the series is written, a backup's cells may be left unread where the main sensor is valid. No other cell of a backup is left unread, and this can't change a value or a label. That supposes that a cell gives the same number whichever cells are read with it, which is only tested.
- **Settings.** Each sensor's column is the one with its name. The merge is given each sensor's own range, failure codes, units, window and offset, in the order of trust.
- **Offsets.** Differences are taken at just the moments when both sensors were valid, and each piece is visited once. The offset is the exact median of the differences that were gathered, and the fallback is used only if there were none. Gathering every piece's differences into one set is only tested. The median is looked for in a narrow range, and every run checks that it's in there.
- **Local offsets.** A window changes no label, no gap and no other sensor's value. Each `before` and `after` is the exact median over the nearest `window` shared moments on its side, or all that there are. When a piece is corrected by local offsets, each value from a backup with a window is its converted reading plus the formula's offset. Every run checks that the moment lies between the two sides that were used. It's only tested that this correction is made whenever there's a window, and that it's given that backup's own window, differences and sides.
- **The record.** When a piece's replacements are listed, each is in just one run, with the right backup and the offsets that were applied at its ends. Listing them whenever `--fills` is given, joining runs across pieces, and making their rows and times are only tested.
- **Cutting.** However a file's rows are cut into pieces, each byte is in just one, and all of each piece is parsed. Finding where the rows start and end in the file is only tested, as is never cutting inside a row. So is keeping every piece of a pipe or a small file, which are held in memory.
- **Rows.** A piece's output has one row for each of its moments, in order, with that moment's time and the chosen sensor's name. The main sensor's number is its cell's bytes, less any spaces around them, and a gap has no value. Spelling and rounding a replacement, and quoting a time or a name, are only tested.
- **Order.** Every piece is merged into the output once, in order. No text is lost or repeated while it waits to be written to a file.
- **Gaps.** The rows for `--gaps` are exactly the runs of moments labelled `gap`, each whole, with its first and last time and its length. The counts of gaps and of each sensor's values match the labels.
- **Reading.** The program reads the contents of no file but SENSORS, READINGS and, with `--append`, its outputs. Elsewhere it only looks at names, folders and links. An output here is the file that its option names, or the one that's found behind its link, and finding that is only tested.
- **Files.** The series and the lists never go to a file that's either input, even by way of standard output. Neither list is saved over the series, and the record isn't saved over the gaps. That's proved for files that are there when the run starts, if nobody swaps them meanwhile. It's only tested that outputs, messages and the summary follow one another in a file that the streams share. So are finding the file behind a link; noticing that two outputs name one new file; leaving each file old or new, but never partial, after a kill, a power cut or a failing disk; removing the unfinished file at Ctrl-C; and sending both lists to one stream.
- **Appending.** With `--append`, nothing is made or written until every output file that's already there has been found to be empty, or to have the right header as its first line. Only `--append` locks an output or removes one, and never an input. It removes only a file that was missing before, and has just been found empty. A run with `--append` that exits with 1 or 2 hasn't finished the series or begun a list, and hasn't begun the series either if that goes to a stream. The rest is only tested: that an unfinished save leaves nothing; telling a file from a stream, which isn't checked; accepting a missing file, and refusing a missing folder; keeping the earlier rows byte for byte; adding just the run's rows, with no second header; and taking turns.

### What else is only tested

- A mistake in an input, such as a number in another style, a header that differs or a stray quote, is refused and named.
- Just the empty rows and repeated headers are skipped, and they change no result.
- A file that's edited between its two readings is noticed.

The tests compare the fast parser with a general CSV reader. They compare the whole command's series, gaps, record and summary with a second plain version's, for generated setups, windows, files and `--decimals`, including files of several pieces, and joined ones with empty rows, odd numbers and stray quotes. The built program is checked on two million moments, and with long windows on one million, from a file and a pipe, on one core and four.

The proofs take it that work on several cores gives a plain loop's result. Indexes and integer arithmetic that the compiler couldn't prove safe are checked at run time.
