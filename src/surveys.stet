// Uploading, withdrawing and listing a pipeline's surveys.
import error
import format { Flat }
import json { Json }
import multipart
import time
import server/http { Created, Reply, Request, Response, SignedIn, Staff }
import server/rules
import server/saved_state { Tx }
import server/verbs { Verbs }
import ./coverage { Coverage }
import ./criteria { MeasuredTime, SetTime, Timing }
import ./pipelines { Paging }
import ./report
import ./state { database, KeyUse, State, UploadKey }
import ./survey {
  Chainage, MaxStep, Reading, Reason, Survey, SurveyRank, Withdrawal, could_have_been_walked,
}
import ./survey_form { Upload }
import ./upload_counts { Added }
import ./upload_keys

pub fn add_routes(edit router: http.Router<Text>) {
  router.read("GET /pipelines/:pipeline/surveys", list)

  // A line that isn't UTF-8 may triple in size, and the CSV reader holds several copies of it.
  router.with(http.Options { max_body: 16 << 20, cpu: 10s, memory: 512 << 20 }, group => {
    group.write("POST /pipelines/:pipeline/surveys", upload)
    group.write("POST /pipelines/:pipeline/surveys/:number/withdraw", withdraw)
  })
}

data WithdrawalView { by: Text, at: Moment, reason: Text }

data SurveyView {
  number: Int,
  surveyed_on: time.Date,
  timing: Timing,
  cycle_on_ms: SetTime,
  cycle_off_ms: SetTime,
  measured_on_ms: MeasuredTime?,
  measured_off_ms: MeasuredTime?,
  max_step_m: MaxStep,
  from_m: Chainage,
  to_m: Chainage,
  reading_count: Int,
  file_name: Text,
  uploaded_by: Text,
  uploaded_at: Moment,
  withdrawal: WithdrawalView?,
}

SurveyView is Json { writes_null = true }

fn view_of(number: Int, survey: Survey, withdrawal: Withdrawal?) -> SurveyView {
  Survey {
    surveyed_on,
    interruption,
    extent,
    file_name,
    uploaded_by,
    uploaded_at,
    max_step_m,
    ..,
  } = survey

  SurveyView {
    number,
    surveyed_on,
    timing: interruption.timing(),
    cycle_on_ms: interruption.settings.on_ms,
    cycle_off_ms: interruption.settings.off_ms,
    measured_on_ms: interruption.measured?.on_ms,
    measured_off_ms: interruption.measured?.off_ms,
    max_step_m,
    from_m: extent.from_m,
    to_m: extent.to_m,
    reading_count: extent.reading_count,
    file_name,
    uploaded_by,
    uploaded_at,
    withdrawal: withdrawal.map(it => WithdrawalView { by: it.by, at: it.at, reason: it.reason }),
  }
}

fn author_of(tx: Tx) -> Text {
  author = tx.members.get(tx.user_id) else panic("a signed-in caller is a member")
  author.name
}

// The reply to an upload, which also says what it replaced, and what wasn't kept as it was sent.
data Receipt {
  survey: Flat<SurveyView>,
  outranked_count: Int,
  replaced_count: Int,
  replaced_dig_count: Int,
  rounded_count: Int,
  ignored_columns: List<Text>,
}

Receipt is Json { writes_null = true }

// The file is read before the change, which other writers wait for. It's then saved in that one
// change, so no profile ever shows half of a survey.
fn upload(
  caller: SignedIn<Text>,
  request: Request,
  pipeline: Str,
  form: multipart.Form,
) -> Response {
  sent = request.compute(() => Frozen.of(survey_form.read(form)))
  key = upload_keys.sent_with(request, caller.id)
  database.write(request, rules.caller(caller).ignore_idempotency_key(), (state, tx) => {
    added = save(edit state, pipeline, sent, key, author_of(tx), tx.now)
    receipt = Receipt {
      survey: Flat(view_of(added.rank.number, added.survey, withdrawal: none)),
      outranked_count: added.outranked_count,
      replaced_count: added.replaced.size,
      replaced_dig_count: added.replaced_dig_count,
      rounded_count: sent.rounded_count,
      ignored_columns: sent.ignored_columns,
    }

    Created(receipt).respond()
  })
}

fn save(
  edit state: State,
  pipeline: Str,
  sent: Upload,
  key: UploadKey?,
  by: Str,
  now: Moment,
) -> Added {
  claim succeeds
    == ((old state).pipelines.has(pipeline)
      and could_have_been_walked(sent.surveyed_on, now)
      and not (key is some(it) and (old state).upload_keys.has(it)))
  claim if succeeds and key is some(it) { upload_keys.is_retry(state, it, pipeline, sent) }
  claim if succeeds {
    result.survey.surveyed_on == sent.surveyed_on
      and result.survey.interruption == sent.interruption
      and result.survey.max_step_m == sent.max_step_m
  }

  claim if succeeds {
    state.adds_to(old state, pipeline, result.rank, result.survey, sent.readings)
      and result.has_true_counts(old state, state, pipeline, sent.readings)
  }

  claim if (old state).is_valid() { state.is_valid() }

  check_upload(state, pipeline, sent, key, now)
  added =
    upload_counts.add_and_count(edit state, pipeline, survey_from(sent, by, now), sent.readings)
  if key is some(it) {
    state.use_key(it, KeyUse { pipeline, number: added.rank.number, file_hash: sent.file_hash })
  }

  added
}

// The key is checked first, so any other upload under a used one is told that it needs a new key.
fn check_upload(state: State, pipeline: Str, sent: Upload, key: UploadKey?, now: Moment) {
  if key is some(it) { upload_keys.check_unused(state, it, pipeline, sent) }
  pipelines.check_registered(state, pipeline)
  if not could_have_been_walked(sent.surveyed_on, now) {
    fail error.with_field(error.bad_request("can't be in the future"), "surveyed_on")
  }
}

fn survey_from(sent: Upload, by: Str, now: Moment) -> Survey {
  Survey {
    surveyed_on: sent.surveyed_on,
    interruption: sent.interruption,
    extent: sent.extent,
    file_name: sent.file_name,
    uploaded_by: by,
    uploaded_at: now,
    max_step_m: sent.max_step_m,
    coverage: Frozen.of(Coverage.of(sent.readings, sent.interruption.timing(), sent.max_step_m)),
  }
}

data Why is Json { reason: Reason }

// This is for admins, since it can take a failing station off the dig list.
fn withdraw(
  admin: Staff<Text>,
  request: Request,
  pipeline: Str,
  number: Int,
  why: Why,
) -> Response {
  database.write(request, admin, (state, tx) => {
    survey = error.found(state.surveys.get((pipeline, number)))
    if state.is_withdrawn(pipeline, number) { fail error.conflict("it's already withdrawn") }

    withdrawal = Withdrawal { by: author_of(tx), at: tx.now, reason: why.reason }
    state.withdraw(pipeline, number, withdrawal)
    http.json_of(200, view_of(number, survey, withdrawal))
  })
}

data SurveyPage { surveys: List<SurveyView>, next: Text? }
SurveyPage is Json { writes_null = true }

fn list(_: SignedIn<Text>, request: Request, pipeline: Str, paging: Paging) -> SurveyPage {
  database.read(request, state => {
    pipelines.check_registered(state, pipeline)
    rows = state.surveys.all().under(pipeline)
    page = rows.page(paging.cursor, paging.limit, ((_, number), survey) => {
      view_of(number, survey, state.withdrawals.get((pipeline, number)))
    })

    SurveyPage { surveys: page.items, next: page.next }
  })
}
