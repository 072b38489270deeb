stet 55 sha384:26ddffcae810c9e652173bd82c143449b901fbec22662ef3d37be99e9c436ea6b13803723d2f2c6d0cbd96cded67af8a

// All that this program may access. If its code needs more, stet check says what to add.
limits src/main.stet
  // NEW's folder is listed to find its hidden files, and a link at NEW may lead to any folder.
  may read anything
  // This covers NEW's own hidden files, and nothing else beside it.
  may edit $2
  // Files are used in one folder, and of the other modules only main can call it.
  only src/disk/ may use files.read
  only src/disk/saving, src/disk/hidden_files may use files except files.read
  only src/main, src/disk/ may use src/disk/
  only src/disk/hidden_files may use system.any_path, file_details.resolve_link
