// Rewords the account library's refusals that have just a code, which would be sent as the message
// too. Every failure's response is made here, and the others pass through as they are.
import error
import server/http { Request, Response }

// Returns the same refusal with a message, or none if it has one already.
fn in_words(failure: error.Error) -> error.Error? {
  if "{failure.reason}" != failure.client_code() { return none }

  match failure.client_code() {
    "bad_code" => error.forbidden(
      "That code is wrong, used, expired or replaced by a newer one. To get another, POST your email to /password/forgot. If your invitation has expired, ask a manager for a new one.",
      code: "bad_code",
    )
    "outranked" => error.forbidden(
      "Only a manager who was added later than this one can remove them.",
      code: "outranked",
    )
    "too_many" => error.with_retry_after(
      error.new(429, "There have been too many tries. Wait, and then try again.", code: "too_many"),
      failure.wait(),
    )
    "bad_name" if error.field_of(failure) == "email" =>
      error.with_field(error.bad_request("must be sent, as text", code: "bad_name"), "email")
    else => none
  }
}

pub fn respond(request: Request, failure: error.Error) -> Response {
  http.coded_errors(request, in_words(failure) else failure)
}
