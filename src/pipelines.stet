// Registering and listing pipelines. A pipeline is registered before its first survey, so that a
// mistyped id can't file a day's readings where nobody will look.
import error
import json { Json }
import server/http { Created, Reply, Request, Response, SignedIn }
import server/verbs { Verbs }
import ./state { database, Pipeline, PipelineId, PipelineName, State }

pub fn add_routes(edit router: http.Router<Text>) {
  router.write("POST /pipelines", register)
  router.read("GET /pipelines", list)
}

// An unknown pipeline gets 404, since an empty list would read as "nothing to dig".
pub fn check_registered(state: State, id: Str) {
  if not state.pipelines.has(id) { fail error.not_found("there's no such pipeline") }
}

data NamedPipeline is Json { id: PipelineId, name: PipelineName }

fn register(caller: SignedIn<Text>, request: Request, new: NamedPipeline) -> Response {
  database.write(request, caller, (state, _) => {
    if state.pipelines.has(new.id) { fail error.conflict("that id is in use", code: "taken") }
    state.pipelines.insert(new.id, Pipeline { name: new.name })
    Created(new).respond()
  })
}

pub type PageSize = Int where 1 <= it <= 1_000
pub data Paging is http.Query { cursor: Text = "", limit: PageSize = 100 }

data PipelineView is Json { id: Text, name: Text }
data PipelinePage { pipelines: List<PipelineView>, next: Text? }
PipelinePage is Json { writes_null = true }

fn list(_: SignedIn<Text>, request: Request, paging: Paging) -> PipelinePage {
  database.read(request, state => {
    page = state.pipelines.all().page(paging.cursor, paging.limit, (id, pipeline) => {
      PipelineView { id, name: pipeline.name }
    })

    PipelinePage { pipelines: page.items, next: page.next }
  })
}
