stet 55 sha384:26ddffcae810c9e652173bd82c143449b901fbec22662ef3d37be99e9c436ea6b13803723d2f2c6d0cbd96cded67af8a

// All that this program may access. If its code needs more, stet check says what to add.
limits src/main.stet
  may run anything
  // Verifying a descriptor means following its link in /proc, wherever that leads.
  may read anything
  may edit $--dir, $NESTLOCK_DIR
  only src/command, src/lock_folder, src/relay may use programs

// It copies one of this process's descriptors, so it has to run in this process.
foreign src/descriptors trusted

// It asks about this process's children, so it has to as well.
foreign src/own_children trusted

// It forks this process, to have a child in the same process group.
foreign src/witness trusted
