stet 55 sha384:26ddffcae810c9e652173bd82c143449b901fbec22662ef3d37be99e9c436ea6b13803723d2f2c6d0cbd96cded67af8a

// All that this program may access. If its code needs more, stet check says what to add.
limits src/main.stet
  // Finding whether a descriptor is a regular file follows its link out of /proc. That file is never
  // opened.
  may read anything
  may edit $--data, /var/lib/sweeper
  // Staff choose the applications.
  may run anything
  only src/closing_time, src/mailbox, src/proc, src/profile, src/records, src/roster may use files
  only src/family may use ProcessControl
  only src/family, src/notice may use programs
  nobody may use file_details.link_target, file_details.resolve_link, io.real_path
