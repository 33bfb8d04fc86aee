# Reviews

## 2027-01-07, of 162aa24

Four bugs, all in odd cases of where the output goes. No wrong value, label, offset or gap was found.

### What was tried
- About 3,000 generated runs against an independent version in Python. Their series, gaps and records all matched. They had up to five backups and 30,000 rows, windows, `--decimals`, odd numbers, quoted line breaks, repeated headers, empty rows, pipes, and a second run with `--append`.
- `--append` through links, descriptors, pipes and devices, onto cut and wrong headers, and with its own series piped in. Thirty rounds of 60 runs at once lost no row.
- 240 runs stopped by a signal or `kill -9`, a limit on file size, a failing sync, and files that were changed or cut during a run. None left half of a file.
- Five million moments in ten shapes that are hard for a median, with windows up to 100,000, and 2,000 sensors. Each took under 2 s.

### Bugs, worst first
Each starts from these files, and `run` is `fill-gaps s.json in.csv -q`.

    echo '{"time_column": "t", "main": {"column": "a", "min": 0, "max": 9},
      "backups": [{"column": "b", "min": 0, "max": 99, "scale": 0.5}]}' > s.json
    printf 't,a,b\n1,5.0,8\n2,,10\n3,10,100\n' > in.csv
    printf 'time,value,source\nold,1,a\n' > year.csv

1. **`--append` through a link adds a second header, if standard output or error is also sent to that file.**
   - Input: `ln -s year.csv link; run --append -o link >> year.csv`. It's the same with `2>>`.
   - Right: one header, the old row and three new ones, as `-o year.csv >> year.csv` gives. The link leads to a file, and not to a stream. NOTES.md says that such a link is followed, and rule 13 that the file keeps its rows and has one header.
   - Seen: exit 0 with no message, and a second header after `old,1,a`. The first line isn't checked either, so a file that starts with `other` is added to. With `1<> year.csv`, the old row is overwritten.
2. **A run can say that the series wasn't written, when its rows have been added.** This takes a failing disk, so the fault was injected, in the sync of the folder.
   - Input: `strace -f -e trace=fsync -e inject=fsync:error=EIO:when=2 fill-gaps s.json in.csv -q --append -o year.csv`
   - Right: a message that the rows are there, or may be. Someone who's told otherwise runs the night again, and has it twice. README.md warns of that only for a stopped run, and for the files before the one that failed.
   - Seen: `the merged series wasn't written: "year.csv": the system reported an error` and exit 3, with all three rows in year.csv.
3. **README.md's way to finish a night is refused, if just the record of fills is missing.**
   - Input: `run --append -o year.csv --gaps gaps.csv --fills /dev/full` adds to the first two files, and exits with 3. README.md then says to "name `/dev/null` in place of any that has them": `run --append -o /dev/null --gaps /dev/null --fills fills.csv`.
   - Right: exit 0, with the record in fills.csv.
   - Seen: `writing /dev/null would overwrite /dev/null`, exit 2, and no record. Leaving `--gaps` out works.
4. **An output that's a link to `/dev/null` fails.**
   - Input: `ln -s /dev/null none; run --append -o year.csv --gaps none --fills none`. It also fails for one list, for `-o`, and without `--append`.
   - Right: exit 0, as with `/dev/null` itself, or a link to a named pipe. NOTES.md lets the lists go to "any pipe or device", and a stream be named through a link.
   - Seen: `"/dev/null (it's a pipe or a device)": the path or the operation is invalid` and exit 3, after year.csv had got its rows.

### For the owner to decide
README.md or NOTES.md allows each of these, but they could hurt. All were seen.
- **A slip in a list's name is found only after the series has its rows.** With `--append`, `--gaps no_such_folder/gaps.csv` exits with 3. One new file for both lists exits with 2, which otherwise suggests that nothing was written. Mending the name and running again adds the night twice. Should these be refused first?
- **A second header that moves or renames the time column gives wrong values, with exit 0.** In `t,a,b`, `1,5,8`, `T,b,a`, `2,8,4`, the backup's 8 comes out as the main sensor's, and changes the offset. Should a row that has the sensors' names be refused?
- **A last row that's cut inside its last number is taken as whole,** as when a logger is still writing it. If that column is the main sensor's, `5.25` cut to `5` is kept as its reading, and `--append` makes that permanent. Should a last line with no line break get a warning?
- **Some numbers in another style are still silent dropouts:** `5 C`, `–5` with an en dash, and `5` with a no-break space after it. A backup's value replaces them.
- **Another program's rows can be lost, with exit 0.** That happens to one that's added during the save's last sync. It also happens to all that a program adds later, if it had the file open before the run, since the file has been replaced.
- **`flock year.csv fill-gaps … --append -o year.csv` waits forever, and says nothing,** since the run waits for the lock that its caller holds. Should it say that it's waiting?
- **One stray quote takes twice the file's size in memory** before it's refused: 715 MB for 362 MB, where the sound file takes 15 MB.
