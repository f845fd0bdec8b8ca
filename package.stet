stet 55 sha384:26ddffcae810c9e652173bd82c143449b901fbec22662ef3d37be99e9c436ea6b13803723d2f2c6d0cbd96cded67af8a

// All that this program may access. If its code needs more, stet check says what to add.
limits src/main.stet
  may listen on ($HOST or 127.0.0.1):($PORT or 8080)
  may connect to $DATABASE_URL

  // Two files say which rows a statement can reach, and one of them makes every change to a run.
  only src/access, src/run_store may use server/tables
  only src/run_store may use server/db_group.update, db.unchecked

  // Only what runs at startup acts without a caller's permission.
  only src/admins may use members.allowed_by_app, src/access.invitations_at_startup
  only src/main may use src/admins.stet
