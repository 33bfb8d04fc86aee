// Two nights' rows for each output, and links to name the outputs by.
import file_details
import system { Disk, Fs }
import unix { FileControl, FileInfo }
import server/scenarios { read_file, write_file }
import ../main { fills_header }

pub const tuesday = "time,roof,mast\ntue1,10.50,52\ntue2,,54\ntue3,,\ntue4,13.5,58\n"
pub const append_all = "--append -o year.csv --gaps gaps.csv --fills fills.csv"

// Each file, with its header and two nights' rows.
pub data Output { file: Str, header: Str, monday: Str, tuesday: Str }

pub const year_file = Output {
  file: "year.csv",
  header: "time,value,source\n",
  monday: "mon1,9.00,roof\nmon2,8.25,mast\nmon3,,gap\n",
  tuesday: "tue1,10.50,roof\ntue2,11.5,mast\ntue3,,gap\ntue4,13.5,roof\n",
}

pub const gaps_file = Output {
  file: "gaps.csv",
  header: "first_time,last_time,moments\n",
  monday: "mon3,mon3,1\n",
  tuesday: "tue3,tue3,1\n",
}

pub const fills_file = Output {
  file: "fills.csv",
  header: fills_header,
  monday: "mon2,mon2,1,mast,-0.25,-0.25,,\n",
  tuesday: "tue2,tue2,1,mast,0.5,0.5,,\n",
}

pub const all_files = [year_file, gaps_file, fills_file]

pub fn write_monday() {
  for saved in all_files { write_file(saved.file, saved.header + saved.monday) }
}

pub fn outputs() -> List<Text?> { all_files.map(saved => read_file(saved.file)) }

pub fn make_links() {
  scenarios.main_host().edit_disk(disk => {
    disk.write_file("sub/other", "")
    with Fs, Disk, FileInfo, FileControl = edit disk {
      file_details.make_symlink("new", "link")
      file_details.make_symlink("../link", "sub/link")
      file_details.make_symlink("sub", "shortcut")
      file_details.make_symlink("nodir/new", "lost")
      file_details.make_symlink("/dev/null", "none")
    }
  })
}
