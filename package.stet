stet 55 sha384:26ddffcae810c9e652173bd82c143449b901fbec22662ef3d37be99e9c436ea6b13803723d2f2c6d0cbd96cded67af8a

// All that this program may access. If its code needs more, stet check says what to add.
//
// An output's name may lead through links and folders that are anywhere, and no shorter list would
// let the program look at those. With one, `--append -o ../else/new.csv` is refused. The claims at
// the end of src/main.stet prove that it reads the contents of no file but its two inputs and, with
// --append, its outputs.
//
// Only src/places makes paths to those other places, and it opens none of them itself. But the path
// that it finds behind an output's link is later opened by the check of the header and by the save.
limits src/main.stet
  may read anything
  may edit $--out, $--gaps, $--fills, /dev/stdout, /dev/null
  only src/places may use system.any_path
