# Notes

## Rules that must always hold
1. A valid reading from my main sensor is never altered.
2. Each replacement comes from my most trusted backup that's valid at that moment, converted to the main sensor's units and corrected by its offset.
3. If no sensor is valid, the gap stays marked. No value is made up, and no dropout, failure code or implausible reading is passed off as a value.
4. The source labels match a plain version's exactly.
5. An offset is learned only from the moments when both that backup and the main sensor were valid. A local offset comes from just the nearest of those on each side. Nothing further away changes it, and neither does a pipe or the count of cores.
6. Every real moment that I supply comes out once, in its place, with its time. A repeated header or an empty row changes no value, label, offset, count or gap.
7. A reading that would be a number, with its commas removed and each Unicode minus made a plain one, is never silently taken as a dropout.
8. A window changes no label, no gap, and no other sensor's values.
9. The record covers every replacement exactly once, with the offsets that were really applied.
10. No output overwrites an input, another output, or the rows that a file had before `--append`, however it's named or redirected. Those rows stay as they were, byte for byte.
11. A run never leaves half of a file. With `--append`, a file gets all of the run's rows or none, and a run that exits with 1 or 2 has made and changed no file.
12. `--append` adds exactly the rows that the same run writes without it, and the file ends up with one exact header. A header isn't exact if it ends in CR LF, or follows a byte-order mark.
13. A run pays nothing, in time or in memory, for windows, `--fills` or `--append` if it doesn't use them.

## Other rules

### SENSORS and offsets
- A sensor can't be named `gap`, have an empty name, or share a column with the time or another sensor. An unknown field is refused.
- A `scale` of 0 is refused. So is a converted range or a fallback offset beyond a quarter of the largest float, since a replacement could overflow.
- A `window` is judged by its value, so `3600.0` and `3.6e3` are whole numbers. `null` means no window, and the main sensor can't have one.
- Readings are compared as 64-bit floats, so the failure code `-9999` also matches `-9999.0`.
- A replacement may lie outside the main sensor's range. Each sensor is screened by its own range, before it's corrected.
- A backup with no valid reading at all needs no `fallback_offset`.
- The summary gives a backup's offset over the whole file even if it has a window. A median from just one side counts among its local offsets, and a `fallback_offset` doesn't.

### READINGS
- Times are copied, and never parsed or sorted. A moment that has no row isn't noticed as a gap.
- The readings are UTF-8, with commas between cells and a point in decimals. `NaN`, `inf` and a number too large for a 64-bit float are dropouts.
- Spaces around a number or a column's name are ignored, as are empty lines, a byte-order mark and columns that no sensor names. A line of just spaces is a row with too few cells. Tabs, form feeds and quoted line breaks count as spaces, here and in an empty row.
- Empty rows are skipped above the header too, if they have as many cells as it does. A byte-order mark isn't a space, so a later row that has nothing else is a moment.
- A later header may have a byte-order mark right before a quote. Any other row that starts so is refused.
- A row that isn't valid CSV, or has too few or too many cells, stops the run before anything is written, even if it looks like a header or is empty. Of several mistakes, the one on the earliest line is named.
- Within a row, a wrong count of cells is named first, then a quote that may be stray, and then the most trusted sensor's number in another style. The message gives the line where the row starts. The rule for stray quotes doesn't take a line of just spaces as empty.
- Rows that are added to the readings during a run are left out of it. If earlier rows are edited or cut off between the program's two readings of them, it exits with 2 and saves nothing, though it may have printed part of the series. With `--append`, it exits with 3 if the series was going to a stream other than `/dev/null`.

### Outputs
- If a save fails, the earlier ones stay, and the later ones aren't made.
- If two of `--out`, `--gaps` and `--fills` name one file, other than `/dev/null`, the run exits with 2. If that file is new, and there's no `--append`, the earlier output has been saved there by then.
- The two lists may share any pipe or device, or any file that both options name as `/dev/stdout`, `/dev/stderr` or `/dev/fd/N`. That stream is opened once, and gets the gaps first.
- Without `--out`, the run exits with 2, and prints nothing, if the shell has sent standard output to an input or to the file for `--gaps` or `--fills`. But either list may be named `/dev/stdout`, `/dev/stderr` or `/dev/fd/N`, since it then follows the series.
- Messages and the summary go wherever standard error is sent, even if that's an input or a file that `--append` adds to. A message there doesn't count as changing the file.
- If the shell has sent standard error to an output's file, or standard output with `--append`, the streams write at that file's end, as after `>>`. They stay so after the run.
- Ctrl-C, SIGTERM or SIGHUP during a save removes the unfinished file, and then ends the run by that signal. SIGINT does so even in a script's background job, but SIGHUP doesn't under `nohup`. `kill -9` or a power cut can leave it, as a hidden `.NAME.….saving~` beside the output. The next save to that name removes it.

### With `--append`
- The names and the headers are checked before the inputs are read. An output that can't be read, or is a folder, exits with 2 then too.
- A stream isn't checked or added to even if the shell has sent it to a file, or it's named through a link. A link to a file is followed, and stays a link, even if a stream has been sent to that file. Without `--append`, such a link counts as that stream.
- Runs take turns at a file by an `flock` on it, and wait for as long as that takes. Each file has its own turns, so two runs' rows may be in a different order in each.
- If another program changes a file while it's being copied, the run exits with 3, and leaves that file as the other program did.
- A missing file is there, empty, while it's being saved. If the save fails or is stopped, it's removed.
- A last line gets its missing line break even if the run has no rows for that file. Only LF counts as one.
