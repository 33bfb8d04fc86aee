// Finds where a name leads, even if its file is still to be made.
import file_details
import io
import system { Disk }
import ./streams { standard_error, standard_output }

// A name in a folder, which is spelled with a slash at its end, or is empty for the current one.
pub type Place { pub readonly folder: Text, name: Text }

fn Place.of(path: Str) -> Place {
  start = (path.find_last('/') else -1) + 1
  Place { folder: path[..start], name: path[start..] }
}

// These are made only of an output's name, and of what's in the links that it leads through. The
// one that `file_behind` returns is later opened as that output.
fn Place.path(self) -> Path { system.any_path(@folder + @name) }
fn Place.folder_path(self) -> Path { system.any_path(@folder + ".") }

// Linux follows no more than this.
const most_links = 40

// The place at the end of the path's links, or else the descriptor that they lead through.
pub fn follow(path: Path) -> Place {
  var place = Place.of(path.display())
  for _ in 0..=most_links {
    if not place.is_link() or streams.has_descriptors(place.folder_path()) { return place }
    target = system.decode_file_name(file_details.link_target(place.path()))
    place = Place.of(if target.starts_with("/") { target } else { place.folder + target })
  }

  fail io.error(path, :invalid)
}

// The file that a link leads to, or else the same path. Given the link, a save would take it for a
// stream if standard output or error had been sent to that file.
pub fn file_behind(path: Path) -> Path {
  if not Place.of(path.display()).is_link() { return path }

  // A save has other reasons not to follow a link, such as that another user planted it.
  may_follow = Disk.save_target(path) is :other(_)
    or io.is_same_file(path, standard_output())
    or io.is_same_file(path, standard_error())
  end = follow(path)
  if may_follow and not end.is_link() { end.path() } else { path }
}

pub fn Place.has_folder(self) -> Bool { io.stat(@folder_path()) is not none }

fn Place.is_link(self) -> Bool { @has_folder() and io.stat_no_follow(@path())?.kind == :link }

pub fn Place.is_same(self, other: Place) -> Bool {
  @name == other.name and io.is_same_file(@folder_path(), other.folder_path())
}
