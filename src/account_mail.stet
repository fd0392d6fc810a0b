// Mails the codes with which users choose a password.
import settings
import smtp
import server/mail
import server/password_reset
import ./state { database }

// The facility's relay, which may need a login.
pub fn relay() -> mail.Relay {
  plain = mail.relay("SMTP")
  if settings.has("SMTP_LOGIN") { plain.with_login_from_env("SMTP_LOGIN") } else { plain }
}

pub fn sender() -> smtp.Address {
  settings.parsed("MAIL_FROM", smtp.Address.parse, "an email address")
    else fail settings.invalid("MAIL_FROM", "isn't set")
}

// The account library accepts addresses that the mailer doesn't, such as one with a % in it.
pub fn can_mail(email: Str) -> Bool { smtp.Address.parse_international(email) is not none }

fn how_to_use(code: Str) -> Text {
  "To choose a password, POST it to /password with this code, which works once.\n"
    + "If you're sent more than one, only the newest code works.\n\nCode: {code}\n"
}

fn invitation(code: Str) -> Text? {
  "You've been added to the microscope tile planner. You have seven days to accept.\n\n"
    + how_to_use(code)
}

fn reset(code: Str) -> Text {
  "Someone asked to reset your password for the microscope tile planner. If that wasn't you,\n"
    + "ignore this mail. If it was, you have an hour.\n\n"
    + how_to_use(code)
}

// Runs until the server stops. A mail that fails is tried again, even after a restart.
pub fn send_codes(from: smtp.Address) {
  password_reset.mail_codes(
    from.as_str(),
    database,
    reset,
    invitation_text: invitation,
    invitation_subject: "You can now plan microscope scans",
  )
}
