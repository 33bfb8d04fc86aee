// Refuses a run with --append before it adds anything. If a slip in a later output were only found
// once the series had its rows, running again would add those twice.
import io
import ./appending
import ./clashes
import ./failures { cannot_access, cannot_start }
import ./gap_list
import ./output
import ./places { Place }
import ./record
import ./targets { Target, Targets }

// A file that's still to be made needs a folder, and can't be another output's too.
fn refuse_slips_in_new_names(targets: Targets) {
  var earlier = List<(Target, Place)>()
  for target in [targets.out, targets.gaps, targets.fills] {
    file = target else continue
    if io.stat(file.path) is not none or file.is_stream() { continue }
    place = places.follow(file.path)
    if not place.has_folder() {
      fail cannot_start("can't add to {file.name}, since there's no folder {place.folder}")
    }

    for (kept, taken) in earlier {
      if place.is_same(taken) { fail clashes.overwriting(file, kept.name) }
    }

    earlier.push((file, place))
  }
}

fn refuse_other_header(target: Target?, header: Str) {
  file = target else return
  if not file.is_stream() and not appending.can_add_to(file.path, header) {
    fail cannot_start(
      "can't add to {file.name}, since its first line isn't exactly {header.trim()}"
    )
  }
}

pub fn refuse(targets: Targets) {
  {
    refuse_slips_in_new_names(targets)
    refuse_other_header(targets.out, output.header)
    refuse_other_header(targets.gaps, gap_list.header)
    refuse_other_header(targets.fills, record.header)
  } catch io.Error(e) {
    fail cannot_access(e)
  }
}
