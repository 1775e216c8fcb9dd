stet 55 sha384:26ddffcae810c9e652173bd82c143449b901fbec22662ef3d37be99e9c436ea6b13803723d2f2c6d0cbd96cded67af8a

// The review and the report are saved beside FILE, and a limit can't name a file that way.
limits src/main.stet
  may edit anything
  only src/storage may use files except files.read
