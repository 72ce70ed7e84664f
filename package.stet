stet 55 sha384:26ddffcae810c9e652173bd82c143449b901fbec22662ef3d37be99e9c436ea6b13803723d2f2c6d0cbd96cded67af8a

// All that this program may access. If its code needs more, stet check says what to add.
limits src/main.stet
  may read args, /etc/localtime, /usr/share/zoneinfo

  // There's no config file. `config` is what src/main.stet's `allow_` functions name: the hidden
  // folder beside --out, and the folder that holds both. `$--out/..` would allow nothing while
  // --out is missing, as on a first run.
  may edit $--out, config
  only src/main may use settings.load
  only src/publish, src/sharing, src/spares, src/staging may use files except files.read
