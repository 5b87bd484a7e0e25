stet 55 sha384:26ddffcae810c9e652173bd82c143449b901fbec22662ef3d37be99e9c436ea6b13803723d2f2c6d0cbd96cded67af8a

// All that this program may access. If its code needs more, stet check says what to add.
limits src/main.stet
  // The work folder is beside wherever the shot folder's links lead. No list can name that place,
  // since `$--shot/..` is the folder that holds the link. The claims in src/main.stet,
  // src/shot.stet and its parts say what may change.
  may edit anything
  may run /bin/sh -c *
  only src/shot may use files except files.read
  only src/attempts may use src/shot.Shot.publish
  only src/jobs may use programs
  only src/shot may use system.any_path
  only src/shot, src/jobs may use system.Path.any_links
  only src/jobs may use exec.any_shell, exec.any_env
  nobody may use other opt-outs
