stet 55 sha384:26ddffcae810c9e652173bd82c143449b901fbec22662ef3d37be99e9c436ea6b13803723d2f2c6d0cbd96cded67af8a

// All that this program may access. If its code needs more, stet check says what to add.
limits src/main.stet
  may listen on ($HOST or 127.0.0.1):($PORT or 8080)
  may connect to $DATABASE_URL

  // One file says which rows a statement can reach. Plain SQL can reach any.
  only src/access may use server/tables
  nobody may use db.unchecked

  // Every table has an owner, whose condition the library adds. These would go round that.
  nobody may use tables.Shared.rows, other opt-outs

  // The database checks a capture's pages when it's marked as decoded, so nothing else writes them.
  only src/capture_job may use src/access.pages_to_save, src/access.page_rows_to_save

  // An edition is saved whole, in one transaction, so nothing else writes its pages.
  only src/edition_job may use src/access.edition_pages_to_save, src/access.edition_rows_to_save
