stet 55 sha384:26ddffcae810c9e652173bd82c143449b901fbec22662ef3d37be99e9c436ea6b13803723d2f2c6d0cbd96cded67af8a

// The game reaches no hosts or other programs, and no files but --save's FILE and FILE.lock. A
// `may` line can't name a file that's beside another, so this one can't be narrower.
limits src/main.stet
  may edit anything
  may run nothing
  only src/save_file may use files except files.read
  only src/save_file may use system.any_path
