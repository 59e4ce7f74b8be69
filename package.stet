stet 55 sha384:26ddffcae810c9e652173bd82c143449b901fbec22662ef3d37be99e9c436ea6b13803723d2f2c6d0cbd96cded67af8a

// The links in /proc/PID/fd lead anywhere, and each has to be followed to learn whether it's the
// file. So reading can't be narrowed. The program may not edit, run or connect to anything.
limits src/main.stet
  may read anything
  only src/procfs, src/sampler may use files
  only src/procfs may use system.Path.any_links
  nobody may use programs, network
