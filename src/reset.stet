// Choosing a password by a mailed link, for someone who has forgotten theirs or has been invited.
import error
import server/backend { Password, Session }
import server/backend_password_reset
import ./account_mail
import ./people
import ./state { database }

// This succeeds whether or not the address has an account, so it can't be used to look for members.
export mutation send_link(edit session: Session, email: Text) by anyone {
  account_mail.check_can_send()
  backend_password_reset.request(session, email, database)
}

// A link works once. This signs the member out everywhere, and doesn't sign them in.
export mutation set_password(edit session: Session, code: Text, password: Password) by anyone {
  doubtful = people.doubtful_invitees()
  backend_password_reset.finish(session, code, password, database, (_, member) => {
    if doubtful.has(member.id) {
      fail error.forbidden("This invitation no longer works. Ask to be invited again.")
    }
  })
}
