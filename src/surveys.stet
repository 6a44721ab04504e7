// Uploading and listing a pipeline's surveys.
import error
import json { Json }
import multipart
import time
import server/http { Created, Reply, Request, Response, SignedIn }
import server/verbs { Verbs }
import ./criteria { MeasuredTime, SetTime, Timing }
import ./pipelines { Paging }
import ./state { database }
import ./survey { Chainage, Survey, could_have_been_walked }
import ./survey_form

pub fn add_routes(edit router: http.Router<Text>) {
  router.read("GET /pipelines/:pipeline/surveys", list)
  router.with(http.Options { max_body: 16 << 20, cpu: 10s }, group => {
    group.write("POST /pipelines/:pipeline/surveys", upload)
  })
}

data SurveyView {
  number: Int,
  surveyed_on: time.Date,
  timing: Timing,
  cycle_on_ms: SetTime,
  cycle_off_ms: SetTime,
  measured_on_ms: MeasuredTime?,
  measured_off_ms: MeasuredTime?,
  from_m: Chainage,
  to_m: Chainage,
  reading_count: Int,
  file_name: Text,
  uploaded_by: Text,
  uploaded_at: Moment,
}

SurveyView is Json { writes_null = true }

fn view_of(number: Int, survey: Survey) -> SurveyView {
  Survey { surveyed_on, interruption, extent, file_name, uploaded_by, uploaded_at } = survey
  SurveyView {
    number,
    surveyed_on,
    timing: interruption.timing(),
    cycle_on_ms: interruption.settings.on_ms,
    cycle_off_ms: interruption.settings.off_ms,
    measured_on_ms: interruption.measured?.on_ms,
    measured_off_ms: interruption.measured?.off_ms,
    from_m: extent.from_m,
    to_m: extent.to_m,
    reading_count: extent.reading_count,
    file_name,
    uploaded_by,
    uploaded_at,
  }
}

// The file is read before the change, which other writers wait for. It's then saved in that one
// change, so no profile ever shows half of a survey.
fn upload(
  caller: SignedIn<Text>,
  request: Request,
  pipeline: Str,
  form: multipart.Form,
) -> Response {
  sent = request.compute(() => Frozen.of(survey_form.read(form)))
  database.write(request, caller, (state, tx) => {
    pipelines.check_registered(state, pipeline)
    if not could_have_been_walked(sent.surveyed_on, tx.now) {
      fail error.with_field(error.bad_request("can't be in the future"), "surveyed_on")
    }

    uploader = tx.members.get(tx.user_id) else panic("a signed-in caller is a member")
    survey = Survey {
      surveyed_on: sent.surveyed_on,
      interruption: sent.interruption,
      extent: sent.extent,
      file_name: sent.file_name,
      uploaded_by: uploader.name,
      uploaded_at: tx.now,
    }

    number = state.add_survey(pipeline, survey, sent.readings)
    Created(view_of(number, survey)).respond()
  })
}

data SurveyPage { surveys: List<SurveyView>, next: Text? }
SurveyPage is Json { writes_null = true }

fn list(_: SignedIn<Text>, request: Request, pipeline: Str, paging: Paging) -> SurveyPage {
  database.read(request, state => {
    pipelines.check_registered(state, pipeline)
    rows = state.surveys.all().under(pipeline)
    page = rows.page(paging.cursor, paging.limit, ((_, number), survey) => view_of(number, survey))
    SurveyPage { surveys: page.items, next: page.next }
  })
}
