stet 55 sha384:26ddffcae810c9e652173bd82c143449b901fbec22662ef3d37be99e9c436ea6b13803723d2f2c6d0cbd96cded67af8a

// All that this program may access. If its code needs more, stet check says what to add.
limits src/main.stet
  may listen on ($HOST or 127.0.0.1):($PORT or 8080)
  may read $BACKUP_SENT
  // `including` lets an operator link a subfolder to another disk, which they name in MORE_DATA.
  may edit ($DATA or data) including $MORE_DATA
  // The rules in src/rules.stet are proved for every change, and none may opt out.
  nobody may use saved_state.Tx.skip_proof
  // Accounts are made only by signing up, which src/main.stet's claim holds to the join code.
  nobody may use members.add_account, members.add_admin_from_env, members.add_admin_from_env_with
  nobody may use members.sign_up_as_guest, members.sign_up_with_identity, server/password_reset
  // The join code's text is only compared, so it can't reach a reply or the log.
  only src/join_code may use settings.Secret.expose
  // A write to a wedding checks the caller's role even on a repeat. Only making one needs no role.
  only src/routes/writes, src/routes/weddings may use saved_state.Database.write
