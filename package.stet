stet 55 sha384:26ddffcae810c9e652173bd82c143449b901fbec22662ef3d37be99e9c436ea6b13803723d2f2c6d0cbd96cded67af8a

// All that this program may access. If its code needs more, stet check says what to add.
limits src/main.stet
  may listen on ($HOST or 127.0.0.1):($PORT or 8080)
  may connect to $DATABASE_URL

  // One module says which rows a statement can reach. Plain SQL can reach any (stet doc POSTGRES).
  only src/access may use server/tables
  nobody may use db.unchecked

  // These show the order of boards that the caller may not belong to, so no handler may have them.
  only src/finishing may use src/access.SeenTasks.card_positions, src/access.SeenTasks.column_ends

  // These tell of an offer's maker and board, so no handler may have them either.
  only src/lapsing may use src/access.maker_sees_task, src/access.maker_belongs_to_home
  only src/lapsing may use src/access.board_has_card, src/access.board_is_home

  // Every other route takes one of src/access's callers, which wait for their turn.
  only src/accounts may use http.SignedIn.admit
  nobody may use http.Staff.admit
  only src/access may use owned.any_tenant
