stet 55 sha384:26ddffcae810c9e652173bd82c143449b901fbec22662ef3d37be99e9c436ea6b13803723d2f2c6d0cbd96cded67af8a

// All that this program may access. If its code needs more, stet check says what to add.
limits src/main.stet
  may listen on ($HOST or 127.0.0.1):($PORT or 8080)
  may connect to $DATABASE_URL

  // One file says whose reports a statement can reach.
  only src/store may use server/tables, server/db_group
  only src/store may use owned.Whole.any_owner_read, owned.owner_by_row_in
  only src/access may use members_sql.member_names
  only src/accounts may use password_reset.invite_by_hand, members.allowed_by_app
  nobody may use other opt-outs
