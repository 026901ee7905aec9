stet 55 sha384:26ddffcae810c9e652173bd82c143449b901fbec22662ef3d37be99e9c436ea6b13803723d2f2c6d0cbd96cded67af8a

// All that this program may access. If its code needs more, stet check says what to add.
limits src/main.stet
  may listen on ($HOST or 127.0.0.1):($PORT or 8080)
  may connect to $DATABASE_URL

  // One file says which rows a statement can reach. Plain SQL can reach any.
  only src/access may use server/tables
  only src/pairing may use src/access.all_lines, src/access.all_charges, src/access.all_rulings, src/access.all_trips
  only src/pairing may use src/access.lines_to_change, src/access.charges_to_add, src/access.rulings_to_add
  only src/pairing may use src/access.all_listed_charges, src/access.listed_charges_to_change
  nobody may use db.unchecked

  // The library checks these callers before the transaction. Those of src/access are checked in it.
  nobody may use http.SignedIn.admit, http.IfSignedIn.admit, http.Staff.admit, http.MaybeStaff.admit, verbs.HasRole.admit
