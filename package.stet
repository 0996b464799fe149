stet 55 sha384:26ddffcae810c9e652173bd82c143449b901fbec22662ef3d37be99e9c436ea6b13803723d2f2c6d0cbd96cded67af8a

// All that this program may access. If its code needs more, stet check says what to add.
limits src/main.stet
  may listen on ($HOST or 127.0.0.1):($PORT or 8080)
  may read $BACKUP_SENT
  // `including` lets an operator link a subfolder to another disk, which they name in MORE_DATA.
  may edit ($DATA or data) including $MORE_DATA
  // Customers' routes can't get at drafts or plans, since they can only use `state.read_published`.
  only src/main, src/state, src/team, src/drafts, src/plans, src/publishing, src/correcting may use saved_state.Database.read, saved_state.Database.state, saved_state.Database.write, saved_state.Database.change
  // So a route for drafts or plans can't be opened to customers by mistake. src/team has the login.
  only src/customers, src/team may use http.Anyone.admit
  // So only a start can remove an admin. Any other edit to a member goes by the caller's rank.
  only src/admin may use members.allowed_by_app
  only src/main may use src/admin.stet
  // So the proofs in `State.rules` cover every route.
  nobody may use saved_state.Tx.skip_proof
