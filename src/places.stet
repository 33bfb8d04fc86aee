// Finds where a name leads, even if its file is still to be made.
import file_details
import io
import system

// A name in a folder, which is spelled with a slash at its end, or is empty for the current one.
pub type Place { pub readonly folder: Text, name: Text }

fn Place.of(path: Str) -> Place {
  start = (path.find_last('/') else -1) + 1
  Place { folder: path[..start], name: path[start..] }
}

// These are made only of an output's name, and of what's in the links that it leads through.
fn Place.path(self) -> Path { system.any_path(@folder + @name) }
fn Place.folder_path(self) -> Path { system.any_path(@folder + ".") }

// Linux follows no more than this.
const most_links = 40

// The place at the end of the path's links.
pub fn follow(path: Path) -> Place {
  var place = Place.of(path.display())
  for _ in 0..=most_links {
    if not place.has_folder() or io.stat_no_follow(place.path())?.kind != :link { return place }
    target = system.decode_file_name(file_details.link_target(place.path()))
    place = Place.of(if target.starts_with("/") { target } else { place.folder + target })
  }

  fail io.error(path, :invalid)
}

pub fn Place.has_folder(self) -> Bool { io.stat(@folder_path()) is not none }

pub fn Place.is_same(self, other: Place) -> Bool {
  @name == other.name and io.is_same_file(@folder_path(), other.folder_path())
}
