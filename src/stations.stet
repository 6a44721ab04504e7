// Serving the stations along a pipeline, with their verdicts.
import json { Json }
import system
import server/http { Request, SignedIn }
import server/store
import server/verbs { Verbs }
import ./pipelines
import ./report { StationReport }
import ./state { database, State, Station }
import ./stretch { LongPaging, Stretch }
import ./survey { Chainage }

pub fn add_routes(edit router: http.Router<Text>) {
  router.with(http.Options { cpu: 10s }, group => {
    group.read("GET /pipelines/:pipeline/profile", profile)
  })
}

fn along(
  state: State,
  pipeline: Str,
  stretch: Stretch,
) -> store.Iter<(Text, Chainage), Station, store.InMemory> {
  pipelines.check_registered(state, pipeline)
  stretch.check_direction()
  state.profile.all()
    .under(pipeline)
    .from((pipeline, stretch.from_m))
    .through((pipeline, stretch.to_m))
}

data StationPage { stations: List<StationReport>, next: Text? }
StationPage is Json { writes_null = true }

fn profile(
  _: SignedIn<Text>,
  request: Request,
  pipeline: Str,
  stretch: Stretch,
  paging: LongPaging,
) -> http.Response {
  database.read(request, state => {
    page = along(state, pipeline, stretch).page(
      paging.cursor,
      paging.limit,
      ((_, chainage), station) => report.on_station(state, pipeline, chainage, station),
      max_bytes: system.no_limit,
    )

    http.json_of(200, StationPage { stations: page.items, next: page.next })
  })
}
