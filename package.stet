stet 55 sha384:26ddffcae810c9e652173bd82c143449b901fbec22662ef3d37be99e9c436ea6b13803723d2f2c6d0cbd96cded67af8a

// All that this program may access.
limits src/main.stet
  may listen on ($HOST or 127.0.0.1):($PORT or 8080)
  may connect to $DATABASE_URL

  // One file says which rows a statement can reach. Plain SQL can reach any.
  only src/access may use server/tables
  nobody may use db.unchecked

  // What's saved about light is always a stored ledger, as one of its own methods left it.
  only src/ledger_store may use src/access.periods_to_save, src/ledger.Ledger.of
  only src/ledger_store, src/handovers may use src/access.objects_to_save
  only src/objects may use src/access.objects_to_add
  only src/decisions may use src/access.requests_to_settle
  only src/readings may use src/access.readings_to_save
  only src/handovers may use src/access.handovers_to_save
  only src/calendar may use src/access.museum_to_save
  only src/main may use src/calendar.agree_on_zone, src/calendar.correct_zone

  // The date is the museum's, and never that of the machine which a copy runs on.
  nobody may use system.time_zone
  only deps/server may use Clock.now
