// The routes for detector runs. No reply says anything about a run's events, even how many.
import error
import json { Json }
import server/http { Created, Reply, Request, Response, SignedIn, Staff }
import server/verbs { Verbs }
import ./access
import ./paging { Listing, Wanted }
import ./selection { Events }
import ./state { database, Run, State }
import ./vault { RunNumber }

pub fn add_routes(edit router: http.Router<Text>) {
  router.read("GET /runs", list)
  router.with(http.Options { max_body: selection.max_upload_bytes }, group => {
    // allow(mass-assignment): every field of an event is the uploader's to set
    group.write("PUT /runs/:run", load)
  })
}

data RunView is Json { run: Int, loaded_at: Moment }

fn list(caller: SignedIn<Text>, request: Request, wanted: Wanted) -> Listing<RunView> {
  database.read(request, state => {
    access.permit_reading(state, caller)
    paging.listing(state.runs.all()
      .page(wanted.from, wanted.limit, (run, row) => { RunView { run, loaded_at: row.loaded_at } }))
  })
}

// An upload says where its events are from, so that made-up ones aren't counted by a slip.
type Source = detector
data Recording is Json { source: Source, events: Events }

fn load(caller: Staff<Text>, run: RunNumber, recording: Recording) -> Response {
  // `write` would keep a hash of the body with an idempotency key, and so confirm a guess at it.
  database.change(caller, (state, tx) => {
    claim if succeeds { state.vault.events_of(run) == recording.events }

    answer_upload(edit state, run, recording.events, tx.now)
  })
}

// blindness.stet proves that this gives away nothing about the events, so use them nowhere else.
pub fn answer_upload(edit state: State, run: RunNumber, events: Events, now: Moment) -> Response {
  claim if succeeds { state.vault.events_of(run) == events }

  // Even the same events are refused, since accepting them would confirm a guess.
  if state.runs.has(run) {
    fail error.conflict("that run is loaded, and can't be changed", code: "already_loaded")
  }

  state.runs.insert(run, Run { loaded_at: now })
  state.vault.seal(run, events)
  Created(RunView { run, loaded_at: now }).respond()
}
