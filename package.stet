stet 55 sha384:26ddffcae810c9e652173bd82c143449b901fbec22662ef3d37be99e9c436ea6b13803723d2f2c6d0cbd96cded67af8a

// All that this program may access.
limits src/main.stet
  may listen on ($HOST or 127.0.0.1):($PORT or 8080)
  may connect to $DATABASE_URL

  // One module says which rows a statement can reach. Plain SQL could reach any.
  only src/access may use server/tables, api_keys_sql.tenant_key_rights, owned.owner_by_row_in
  only src/access may use owned.owner_by_row, members_sql.member_names
  nobody may use db.unchecked

  // A team is only locked by admitting a caller to the one in the path, which src/turns.stet sees.
  nobody may use db.Tx.lock

  // Even that module can't ask for every team's rows at once.
  nobody may use other opt-outs
