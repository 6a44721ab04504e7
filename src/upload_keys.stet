// An upload's Idempotency-Key. These are kept in our own table, and for good, since the server
// library forgets a key after a day, and can't tell one multipart form from another.
import error
import server/http { Request }
import server/rules
import ./state { State, UploadKey }
import ./survey_form { Upload }

const header = "idempotency-key"

// The key that this engineer's request was sent under, if it has one.
pub fn sent_with(request: Request, engineer: Str) -> UploadKey? {
  text = try (request.header(header) catch _ { fail odd_key() })
  if text == "" { fail odd_key() }
  (engineer, rules.bounded_key(text))
}

fn odd_key() -> error.Error {
  refusal = error.bad_request("must be sent once, and can't be empty", code: "odd_key")
  error.with_field(refusal, header)
}

// Whether this very upload was saved under the key. Its survey may since have been withdrawn.
pub fn is_retry(state: State, key: UploadKey, pipeline: Str, sent: Upload) -> Bool {
  used = state.upload_keys.get(key) else return false
  used.pipeline == pipeline
    and used.file_hash == sent.file_hash
    and state.surveys.get((pipeline, used.number)) is some(survey)
    and survey.surveyed_on == sent.surveyed_on
    and survey.interruption == sent.interruption
    and survey.max_step_m == sent.max_step_m
}

pub fn check_unused(state: State, key: UploadKey, pipeline: Str, sent: Upload) {
  claim fails == state.upload_keys.has(key)

  if is_retry(state, key, pipeline, sent) {
    fail conflict("already_done", "this upload was already saved")
  }

  if state.upload_keys.has(key) {
    fail conflict(
      "key_reused",
      "this key was used for a different upload, so this one wasn't saved",
    )
  }
}

// The cause gives the reply an x-key-conflict header, as on the other routes.
fn conflict(code: error.Sentence, reason: error.Sentence) -> error.Error {
  error.new_with_cause(409, reason, :key_conflict, code)
}
