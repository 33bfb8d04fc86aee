# Reviews

Each review is of the commit that it names. README.md gives the findings that remain, and could cost data, as limits.

## 2027-01-07, of 162aa24

Four bugs, all in odd cases of where the output goes. No wrong value, label, offset or gap was found.

### What was tried
- About 3,000 generated runs against an independent version in Python. Their series, gaps and records all matched. They had up to five backups and 30,000 rows, windows, `--decimals`, odd numbers, quoted line breaks, repeated headers, empty rows, pipes, and a second run with `--append`.
- `--append` through links, descriptors, pipes and devices, onto cut and wrong headers, and with its own series piped in. Thirty rounds of 60 runs at once lost no row.
- 240 runs stopped by a signal or `kill -9`, a limit on file size, a failing sync, and files that were changed or cut during a run. None left half of a file.
- Five million moments in ten shapes that are hard for a median, with windows up to 100,000, and 2,000 sensors. Each took under 2 s.

### Bugs, worst first
Each starts from these files, and `run` is `fill-gaps s.json in.csv -q`.

    echo '{"time_column": "t", "main": {"column": "a", "min": 0, "max": 9},
      "backups": [{"column": "b", "min": 0, "max": 99, "scale": 0.5}]}' > s.json
    printf 't,a,b\n1,5.0,8\n2,,10\n3,10,100\n' > in.csv
    printf 'time,value,source\nold,1,a\n' > year.csv

1. **`--append` through a link adds a second header, if standard output or error is also sent to that file.**
   - Input: `ln -s year.csv link; run --append -o link >> year.csv`. It's the same with `2>>`.
   - Right: one header, the old row and three new ones, as `-o year.csv >> year.csv` gives. The link leads to a file, and not to a stream. NOTES.md says that such a link is followed, and rule 13 that the file keeps its rows and has one header.
   - Seen: exit 0 with no message, and a second header after `old,1,a`. The first line isn't checked either, so a file that starts with `other` is added to. With `1<> year.csv`, the old row is overwritten.
2. **A run can say that the series wasn't written, when its rows have been added.** This takes a failing disk, so the fault was injected, in the sync of the folder.
   - Input: `strace -f -e trace=fsync -e inject=fsync:error=EIO:when=2 fill-gaps s.json in.csv -q --append -o year.csv`
   - Right: a message that the rows are there, or may be. Someone who's told otherwise runs the night again, and has it twice. README.md warns of that only for a stopped run, and for the files before the one that failed.
   - Seen: `the merged series wasn't written: "year.csv": the system reported an error` and exit 3, with all three rows in year.csv.
3. **README.md's way to finish a night is refused, if just the record of fills is missing.**
   - Input: `run --append -o year.csv --gaps gaps.csv --fills /dev/full` adds to the first two files, and exits with 3. README.md then says to "name `/dev/null` in place of any that has them": `run --append -o /dev/null --gaps /dev/null --fills fills.csv`.
   - Right: exit 0, with the record in fills.csv.
   - Seen: `writing /dev/null would overwrite /dev/null`, exit 2, and no record. Leaving `--gaps` out works.
4. **An output that's a link to `/dev/null` fails.**
   - Input: `ln -s /dev/null none; run --append -o year.csv --gaps none --fills none`. It also fails for one list, for `-o`, and without `--append`.
   - Right: exit 0, as with `/dev/null` itself, or a link to a named pipe. NOTES.md lets the lists go to "any pipe or device", and a stream be named through a link.
   - Seen: `"/dev/null (it's a pipe or a device)": the path or the operation is invalid` and exit 3, after year.csv had got its rows.

### For the owner to decide
README.md or NOTES.md allows each of these, but they could hurt. All were seen.
- **A slip in a list's name is found only after the series has its rows.** With `--append`, `--gaps no_such_folder/gaps.csv` exits with 3. One new file for both lists exits with 2, which otherwise suggests that nothing was written. Mending the name and running again adds the night twice. Should these be refused first?
- **A second header that moves or renames the time column gives wrong values, with exit 0.** In `t,a,b`, `1,5,8`, `T,b,a`, `2,8,4`, the backup's 8 comes out as the main sensor's, and changes the offset. Should a row that has the sensors' names be refused?
- **A last row that's cut inside its last number is taken as whole,** as when a logger is still writing it. If that column is the main sensor's, `5.25` cut to `5` is kept as its reading, and `--append` makes that permanent. Should a last line with no line break get a warning?
- **Some numbers in another style are still silent dropouts:** `5 C`, `–5` with an en dash, and `5` with a no-break space after it. A backup's value replaces them.
- **Another program's rows can be lost, with exit 0.** That happens to one that's added during the save's last sync. It also happens to all that a program adds later, if it had the file open before the run, since the file has been replaced.
- **`flock year.csv fill-gaps … --append -o year.csv` waits forever, and says nothing,** since the run waits for the lock that its caller holds. Should it say that it's waiting?
- **One stray quote takes twice the file's size in memory** before it's refused: 715 MB for 362 MB, where the sound file takes 15 MB.

## 2027-01-07, a second review, of 5111a60

Two more bugs: a series that's lost after an unusual redirection, and a kind of joined file that's slow. No wrong value, label, offset or gap was found. The code hasn't changed since the review above, so its four bugs are still open.

### What was tried
- About 6,000 generated runs against another independent version, with odd column names, quoted cells that look like rows, cells larger than a piece, and `--decimals` up to 100. Three fifths had mistakes planted, and each named the earliest line and saved no series. The rest matched in the series, gaps, record and summary. About 270 ran under valgrind, which has no AVX-512.
- Twenty million numbers, including every value that seven plain characters can spell, and random ones of up to 22 digits. All were read exactly.
- Odd SENSORS (repeated fields, nulls, wrong types, extreme numbers) and mistyped options.
- An output's owner, mode and attributes; long and non-UTF-8 names; `..` through links; closed descriptors, sockets, terminals, and slow or non-blocking pipes; and twelve saves to one name at once, without `--append`. All of it ran as root, so no refusal for lack of permission was tried.
- Time and memory on up to 31 million rows with 17 digits, exponents, spaces, blank lines or repeated headers, and on up to 500 backups.

### Bugs, worst first
The first uses the files and the `run` of the review above.

1. **A list sent to `/dev/stderr` overwrites the series, if the shell has opened one file for both streams separately.**
   - Input: `run --fills /dev/stderr > out.csv 2> out.csv`. It's the same with `--gaps`.
   - Right: the series and then the record, as with `2>&1`, or else exit 2. NOTES.md allows `/dev/stderr` to be standard output's file only "since its list then follows the series", and README.md says that neither list replaces the series. `--gaps /dev/fd/3 > out.csv 3> out.csv` does give both.
   - Seen: exit 0 with no message, and out.csv has just the record. A series that's longer than its list loses its header and first rows.
2. **Hourly files that are joined take a minute for each year, if each starts with a byte-order mark and a quote.**
   - Input: a year (1.4 GB) from the script below, and the main sensor `a` and backups `b` and `c`, each from 0 to 50, with a window of 3,600 on both backups.

         import random
         cell = lambda: '"%.2f"' % random.uniform(10, 11) if random.random() < .9 else '""'
         hour = "".join(f'"@:{s // 60:02}:{s % 60:02}Z",{cell()},{cell()},{cell()}\r\n' for s in range(3600))
         for h in range(8760):
             print('\ufeff"t","a","b","c"\r\n' + hour.replace("@", f"2026-{1 + h // 24:03}T{h % 24:02}"), end="")

   - Right: about as long as without the marks, which is 7 to 10 s. NOTES.md allows such headers, and the ticket for windows asked that a year take "seconds and not minutes".
   - Seen: 53 to 60 s, for the same series. With no windows, it's 13 s against 1.6 s. Daily files aren't noticeably slower.

### For the owner to decide
All of these were seen, and none is in the list above.
- **Two stray quotes in one column swallow the rows between them, with exit 0.** With ditto marks in a notes column, as in `1,5,8,"`, `2,6,8,"`, `3,7,8,`, moment 2 is in no output and no gap. That's valid CSV. It happens in a sensor's column too, where the whole stretch becomes one dropout. Should a line break inside a sensor's cell, or a quoted line that looks like a row, get a warning?
- **`"1 013,25"` and `"1.013.250,5"` are silent dropouts,** and a backup's value replaces them. That follows README.md's test, but rule 8 says that a reading with commas is never silently taken as one.
- **A night when the main sensor is down throughout adds nothing to the year,** unless every working backup has a `fallback_offset`. It exits with 1. If that's missed, the night is in neither the series nor the gaps. Should README.md advise fallbacks for nightly runs?
- **`--append -o year.csv --gaps /dev/fd/3 3>> log` works only on the first night.** Once the log has anything in it, the run exits with 3 and "access is denied", after the series has its rows. `/dev/stdout` can be sent there every night. And after `-o /dev/fd/3` with `3> out.csv`, whatever the script next writes to that descriptor overwrites the series' start. Neither README.md nor NOTES.md gives these limits.
- **Joining sound files can make up a gap.** A later file that starts with a byte-order mark and an empty row gives a moment with no value, though by itself it gives none. So does a header with two marks, as when an empty export that has just a mark is joined in. That header isn't compared either, so if its sensors have changed places, a backup's readings come out as the main sensor's.
- **With `--append`, a file whose last row was cut inside quotes takes the new rows into that cell,** for any program that reads it as CSV. The run exits with 0, since only the first line is checked.
- **Time grows with the square of the count of backups with windows.** A million rows took 4.5 s with 20, and 73 s with 100, against 0.6 s with no windows.
- **`/dev/stdin` can't be read if it's a socket,** which some programs give a command in place of a pipe. The run exits with 2.
