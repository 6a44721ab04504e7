// An upload's Idempotency-Key. Its keys are kept in our own table, and for good, since the server
// library forgets one after a day.
import error
import server/http { Request }
import server/rules
import ./state { State, UploadKey }

const header = "idempotency-key"

// The key that this engineer's request was sent under, if it has one.
pub fn sent_with(request: Request, engineer: Str) -> UploadKey? {
  text = try (request.header(header) catch _ { fail odd_key() })
  if text == "" { fail odd_key() }
  (engineer, rules.bounded_key(text))
}

fn odd_key() -> error.Error {
  refusal = error.bad_request("must be sent once, and can't be empty", code: "odd_key")
  error.with_field(refusal, header)
}

pub fn check_unused(state: State, key: UploadKey) {
  if state.upload_keys.has(key) {
    fail error.new_with_cause(409, "this upload was already saved", :key_conflict, "already_done")
  }
}
