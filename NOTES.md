# Notes

## Open questions about the spec
- **Should `--append` also refuse, before it adds anything, a list that it won't be allowed to write,** such as one in a read-only folder, or `/dev/nul`? Taken as no, since the folder is there. The run exits with 3, after the series has its rows.
- **Does a message count as changing a file,** as in `--append -o year.csv 2>> year.csv`? Taken as no. A refusal's message goes at the file's end, since that's where it was sent.

## Rules that must always hold
1. A valid reading from my main sensor is never altered.
2. Each replacement comes from my most trusted backup that's valid at that moment, converted to the main sensor's units and corrected by its offset.
3. If no sensor is valid, the gap stays marked. No value is made up, and no dropout, failure code or implausible reading is passed off as a value.
4. The source labels match a plain version's exactly.
5. An offset is learned only from the moments when both that backup and the main sensor were valid.
6. Every real moment that I supply comes out once, in its place, with its time. A repeated header or an empty row changes no value, label, offset, count or gap.
7. A run never overwrites its inputs, and never leaves half of a file. With `--append`, a file gets all of the run's rows or none.
8. A reading that would be a number, with its commas removed and each Unicode minus made a plain one, is never silently taken as a dropout.
9. A local offset comes from just that backup's nearest shared moments on each side. Nothing further away changes it, and neither does a pipe or the count of cores.
10. A window changes no label, no gap, and no other sensor's values.
11. The record covers every replacement exactly once, with the offsets that were really applied.
12. A run with no window and no `--fills` pays nothing for them, in time or in memory.
13. With `--append`, the rows that a file already had stay as they were, byte for byte, and it ends up with one header.
14. The rows added are exactly those that the same run writes without `--append`.
15. A run without `--append` pays nothing for it.
16. With `--append`, a run that exits with 1 or 2 has made and changed no file.
17. No output overwrites another, or the rows that `--append` should keep, however it's named or redirected.
18. With `--append`, a header isn't exact if it ends in CR LF, or follows a byte-order mark.

## Other rules
- If a backup is never valid at the same moment as the main sensor, the run is refused, unless that backup has a `fallback_offset`. A backup with no valid reading at all needs none.
- A replacement may lie outside the main sensor's range. Each sensor is screened by its own range, before it's corrected.
- An offset is the median difference. It's one number for the whole file, unless the backup has a `window`. The summary gives that number even then, before the local offsets.
- A `window` is judged by its value, so `3600.0` and `3.6e3` are whole numbers. `null` means no window, and the main sensor can't have one.
- A median from just one side is a local offset. A `fallback_offset` isn't, so it adds no local offsets to the summary.
- A row has no longest size. So one stray quote makes the rest of the file a single row, and a file of several gigabytes may run out of memory before it's refused.
- Times are copied, and never parsed or sorted. A moment that has no row isn't noticed as a gap.
- The readings are UTF-8, with commas between cells and a point in decimals. `NaN`, `inf` and a number too large for a 64-bit float are dropouts.
- The message for a number in another style gives the line where its row starts. If the row has several, it names the most trusted sensor's.
- Spaces around a number or a column's name are ignored, as are empty lines, a byte-order mark and columns that no sensor names. A line of just spaces is a row with too few cells. Tabs, form feeds and quoted line breaks count as spaces, here and in an empty row.
- Empty rows are skipped above the header too, if they have as many cells as it does. A byte-order mark isn't a space, so a later row that has nothing else is a moment.
- A later header may have a byte-order mark right before a quote. Any other row that starts so is refused.
- A row that isn't valid CSV, or has too few or too many cells, stops the run before anything is written, even if it looks like a header or is empty. Of several mistakes, the one on the earliest line is named.
- A row that may have a stray quote is named for that, and not for a number in another style. If it has too few or too many cells, it's named for those. A line of just spaces isn't empty there either.
- Rows that are added to the readings during a run are left out of it. If earlier rows are edited or cut off between the program's two readings of them, it exits with 2 and saves nothing, though it may have printed part of the series. With `--append`, it exits with 3 if the series was going to a stream other than `/dev/null`.
- Readings are compared as 64-bit floats, so the failure code `-9999` also matches `-9999.0`.
- A sensor can't be named `gap`, have an empty name, or share a column with the time or another sensor. An unknown field in SENSORS is refused.
- A `scale` of 0 is refused. So is a converted range or a fallback offset beyond a quarter of the largest float, since a replacement could overflow.
- The merged series is saved first, then the gaps, and then the record of fills. If a save fails, the earlier ones stay, and the later ones aren't made.
- If two of `--out`, `--gaps` and `--fills` name one file, other than `/dev/null`, the run exits with 2. If that file is new, and there's no `--append`, the earlier output has been saved there by then. But the two lists may share a stream, which is opened once, and gets the gaps first.
- One stream, which both lists may go to, is any pipe or device, or any file that both options name as `/dev/stdout`, `/dev/stderr` or `/dev/fd/N`. Any other file that they share is refused.
- With `--append`, a stream isn't checked or added to even if the shell has sent it to a file, or it's named through a link. A link to a file is followed, and stays a link, even if a stream has been sent to that file. Without `--append`, such a link counts as that stream.
- With `--append`, the names and the headers are checked before the inputs are read. An output that can't be read, or is a folder, exits with 2 then too.
- With `--append`, runs that add to one file take turns at it, by an `flock` on the file, and wait for as long as that takes. Each file has its own turns, so two runs' rows may be in a different order in each.
- With `--append`, if another program changes a file while it's being copied, the run exits with 3, and leaves that file as the other program did. A change during the save's last sync isn't noticed, and is lost.
- With `--append`, a missing file is there, empty, while it's being saved. If the save fails or is stopped, it's removed. `kill -9` or a power cut can leave it, and the next run gives it a header.
- With `--append`, a last line gets its missing line break even if the run has no rows for that file. Only LF counts as one.
- Messages and the summary go wherever standard error is sent, even if that's an input.
- If the shell has sent standard error to an output's file, or standard output with `--append`, the streams write at that file's end, as after `>>`. They stay so after the run.
- Without `--out`, it exits with 2, and prints nothing, if the shell has sent standard output to an input or to the file for `--gaps` or `--fills`. But either may be `/dev/stdout`, `/dev/stderr` or `/dev/fd/N`, since its list then follows the series.
- Ctrl-C, SIGTERM or SIGHUP during a save removes the unfinished file, and then ends the run by that signal. SIGINT does so even in a script's background job, but SIGHUP doesn't under `nohup`. `kill -9` or a power cut can leave it, as a hidden `.NAME.….saving~` beside the output. The next save to that name removes it.
