stet 55 sha384:26ddffcae810c9e652173bd82c143449b901fbec22662ef3d37be99e9c436ea6b13803723d2f2c6d0cbd96cded67af8a

// All that this program may access. If its code needs more, stet check says what to add.
limits src/main.stet
  may listen on ($HOST or 127.0.0.1):($PORT or 8080)
  may read $BACKUP_SENT
  // `including` lets an operator link a subfolder to another disk, which they name in MORE_DATA.
  may edit ($DATA or data) including $MORE_DATA
  may connect to $SMTP
  // This would let a route off the proofs of `State.rules`.
  nobody may use saved_state.Tx.skip_proof
  // The libraries have many ways to add a member, or to set a password or a role. These lines leave
  // only the manager's invitation and the mailed code.
  nobody may use server/members except members.add_admin_from_env, members.as_staff, members.identify_caller, members.log_in, members.log_out, members.login_in, members.on_removed, members.remove_account, members.Members.by_name, members.Members.get, members.Members.list
  nobody may use server/password_reset except password_reset.finish, password_reset.invite, password_reset.mail_codes, password_reset.request_code
  only src/main may use members.add_admin_from_env
  // This has its own ways to sign up and to change a password.
  nobody may use server/backend
  // Among these are the ways to get an `Operator`, with which code can act as any user.
  nobody may use other opt-outs
