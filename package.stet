stet 55 sha384:26ddffcae810c9e652173bd82c143449b901fbec22662ef3d37be99e9c436ea6b13803723d2f2c6d0cbd96cded67af8a

// All that this program may access. If its code needs more, stet check says what to add.
limits src/main.stet
  may read $--tests, /sys/class/dmi/id
  may edit $--folder, /dev/shm, /run/lock
  may listen on $--folder/control.sock
  may connect to $--folder/control.sock
  may run /bin/sh -c *, /bin/sh -n -c *
  only src/workload may use programs

limits test/drawn_lines.stet
  may read /bin/bash
  may edit notes
  may run /bin/sh -c *, /bin/bash -c *
  only test/drawn_lines may use programs

limits test/drawn_stops.stet
  may read /bin/bash
  may edit notes, cleaner
  may run /bin/sh -c *, /bin/bash -c *
  only test/drawn_stops may use programs
