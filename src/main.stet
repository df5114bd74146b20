// A service that approves analysis plans before their authors see the real data. NOTES.md lists the
// rules that must always hold, and README.md says what checks each one.

import cores
import settings
import system
import server/auth
import server/config
import server/http
import server/members
import server/saved_state
import ./accounts
import ./arrivals { Arrivals }
import ./authors
import ./blindness
import ./comments
import ./counting
import ./hidden { Recordings, SavedCounts }
import ./labeling
import ./looks { answer_look }
import ./people
import ./permits
import ./plans
import ./practice
import ./result_reading { answer_result }
import ./results { Results }
import ./review
import ./runs
import ./state { admin_role, database }
import ./summary
import ./unblinding { answer_unblinding }
import ./unsaved_count { UnsavedCount }
import ./vault { Vault }

// The runs' events are read only by `count_next_step`, whose own claims say when.
claim never uses Recordings.expose except [Vault.open, Vault.only_gained]
claim never uses Vault.open except [counting.count_next_step]
claim never uses counting.count_next_step except [unblinding.post_unblinding]
claim never uses UnsavedCount.expose except [unblinding.unblind]

// A result's counts are read only for someone who is on record as having seen them.
claim never uses SavedCounts.expose except [
  Results.counts_for,
  Results.sum_for,
  Results.only_gained,
]

// Counts leave by just these routes, so no other list, and no draft, can show one. Nor can another
// route unblind or look in a copy of the state, whose record of that would be thrown away.
claim never uses Results.counts_for except [result_reading.result_for]

claim never uses result_reading.result_for except [answer_unblinding, answer_look, answer_result]
claim never uses unblinding.unblind except [answer_unblinding]
claim never uses Results.record_looks except [answer_unblinding, answer_look]
claim never uses answer_unblinding except [unblinding.post_unblinding]
claim never uses answer_look except [looks.post_look]
claim never uses answer_result except [result_reading.show_result]
claim never uses Results.sum_for except [summary.of]
claim never uses summary.of except [permits.show]
claim never uses permits.show except [permits.list_for_plan, permits.list_for_run]

// The store's rules also compare both with what they were, to see that nothing has changed.
claim never uses Vault.only_gained except [state.State.rules]
claim never uses Results.only_gained except [state.State.rules]

// Nothing else fills the vault or makes a result, so none can come from practice events.
claim never uses Recordings.insert except [runs.answer_upload]
claim never uses runs.answer_upload except [runs.load]
claim never uses SavedCounts.insert except [unblinding.unblind]

// A comparison grows with what the authors have seen, which has no limit. So no route that makes
// one is under the usual limits on a request.
claim never uses labeling.compare_with_seen except [add_unhurried_routes]

fn add_unhurried_routes(edit router: http.Router<Text>) {
  // With a `time_limit`, `cpu` isn't a limit on the total, but only on how long a request may hold
  // its core at a stretch.
  router.with(http.Options { cpu: 10s, time_limit: 1h, memory: system.no_limit }, group => {
    plans.add_unhurried_routes(edit group)
    authors.add_unhurried_routes(edit group)
    review.add_unhurried_routes(edit group)
    unblinding.add_unhurried_routes(edit group)
  })
}

fn add_routes(edit router: http.Router<Text>) {
  accounts.add_routes(edit router)
  people.add_routes(edit router)
  practice.add_routes(edit router)
  runs.add_routes(edit router)
  plans.add_routes(edit router)
  review.add_routes(edit router)
  authors.add_routes(edit router)
  comments.add_routes(edit router)
  permits.add_routes(edit router)
  looks.add_routes(edit router)
  result_reading.add_routes(edit router)
  add_unhurried_routes(edit router)
  router.health("/healthz", () => true)
}

fn sign_in(request: http.SignInRequest) -> auth.SignIn<Text> {
  members.identify_caller(request, database.members())
}

fn main() {
  system.private_file_modes()  // so that this machine's other users can't read the hidden events
  host = settings.host("HOST") else "127.0.0.1"
  port = settings.port("PORT") else 8080
  comment_period = review.read_comment_period()
  http_config = http.Config { max_body: 65_536, staff_role: admin_role }

  // Check the settings first, since opening the data may upgrade it, and that can't be undone.
  http_config.validate(host)
  with saved_state.Store = database.open(),
      settings.Given = settings.give(comment_period),
      Arrivals = arrivals.Waiting() {
    members.add_admin_from_env("ADMIN_NAME", "ADMIN_PASSWORD", database, admin_role)
    cores.each(config.core_count(port), _ => {
      http.serve(
        host,
        port,
        http_config,
        sign_in,
        http.coded_errors,
        add_routes,
        store: database.upkeep(),
      )
    })
  }
}
