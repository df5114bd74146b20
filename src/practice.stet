// The routes for the practice sample, which is made up, so anyone may try any selection on it.
import error
import json { Json }
import server/http { Request, Response, SignedIn, Staff }
import server/verbs { Verbs }
import ./access
import ./region { Regions }
import ./selection { Events, Selection }
import ./state { database, practice_key, State }

pub fn add_routes(edit router: http.Router<Text>) {
  router.read("GET /practice", show)
  router.read("POST /practice/trials", try_selection)
  router.with(http.Options { max_body: selection.max_upload_bytes }, group => {
    // allow(mass-assignment): every field of an event is the uploader's to set
    group.write("PUT /practice", load)
  })
}

// An upload says where its events are from, so that real ones aren't published here by a slip.
type Source = simulation
data Sample is Json { source: Source, events: Events }

fn load(caller: Staff<Text>, request: Request, sample: Sample) -> Response {
  database.write(request, caller, (state, _) => {
    state.practice.put(practice_key, sample.events)
    http.empty(204)
  })
}

fn practice_events(state: State) -> Events {
  state.practice.get(practice_key)
    else fail error.conflict("no practice sample has been loaded", code: "no_practice_sample")
}

fn show(caller: SignedIn<Text>, request: Request) -> Sample {
  database.read(request, state => {
    access.permit_reading(state, caller)
    Sample { source: :simulation, events: practice_events(state) }
  })
}

data Trial is Json { selection: Selection, regions: Regions? }
data RegionCount is Json { name: Text, step: Int, count: Int }
data TrialCounts is Json { selected: Int, out_of: Int, regions: List<RegionCount>? = none }

fn try_selection(caller: SignedIn<Text>, request: Request, trial: Trial) -> TrialCounts {
  regions = region.checked(trial.regions, trial.selection)
  database.read(request, state => {
    access.permit_reading(state, caller)
    events = practice_events(state)
    if regions.is_empty() {
      return TrialCounts { selected: trial.selection.count_in(events), out_of: events.size }
    }

    counts = regions.map(each => RegionCount {
      name: each.name,
      step: each.step,
      count: trial.selection.narrowed(each.selection).count_in(events),
    })

    TrialCounts { selected: counts.sum(each => each.count), out_of: events.size, regions: counts }
  })
}
