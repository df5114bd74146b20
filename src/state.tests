// These tests break each rule in `State.rules` on purpose. The routes never do, so nothing else
// would notice if a rule were weakened or removed.
import ./region { Region }
import ./vault { Counted }

// Returns whether the rules let this person make the edit. "keeper" is the admin.
fn is_allowed(before: State, id: Str, make_edit: fn(edit State)) -> Bool {
  role = if id == "keeper" { admin_role } else { 0 }
  var after = copy before, tx = saved_state.fake_tx(id, Moment.epoch(), role)
  make_edit(edit after)
  saved_state.run_rules(before, after, edit tx)
  tx.broken_rule is none
}

fn admit(edit state: State, name: Str, reviews: [GroupName] = []) {
  state.people.put(name, Person { name, reviews: Set.of(reviews), is_active: true })
}

test "only the admin changes who takes part, and nobody is forgotten" {
  var before = State {}
  admit(edit before, "ann")
  expect is_allowed(before, "keeper", state => admit(edit state, "ann", ["diffuse"]))
  expect not is_allowed(before, "ann", state => admit(edit state, "ann", ["diffuse"]))
  expect not is_allowed(before, "keeper", state => state.people.remove("ann"))
}

test "only the admin loads the practice sample" {
  expect is_allowed(State {}, "keeper", state => state.practice.put(practice_key, []))
  expect not is_allowed(State {}, "ann", state => state.practice.put(practice_key, []))
}

const event = selection.Event { energy_gev: 5, zenith_deg: 120, charge_pe: 50, track_score: 0.9 }

fn load_run(edit state: State, run: RunNumber) {
  state.runs.put(run, Run { loaded_at: Moment.epoch() })
  state.vault.seal(run, [event])
}

test "only the admin loads a run, and it never changes" {
  var before = State {}
  load_run(edit before, 1)
  expect is_allowed(before, "keeper", state => load_run(edit state, 2))
  expect not is_allowed(before, "ann", state => state.vault.seal(2, [event]))
  expect not is_allowed(before, "keeper", state => {
    state.vault = Vault.new()
    state.vault.seal(1, [])
  })

  expect not is_allowed(before, "keeper", state => state.runs.remove(1))
}

const key: VersionKey = ("p", 1)

// Ann has a draft for run 1, in the group that Rae reviews for, and has invited Rae to join it.
fn with_draft() -> State {
  var state = State {}
  admit(edit state, "ann")
  admit(edit state, "rae", ["diffuse"])
  load_run(edit state, 1)
  proposal = plan.Proposal {
    description: "All",
    selection: selection.Selection {},
    runs: Set.of([1]),
  }

  state.plans.put("p", Plan {
    title: "Flux",
    group: "diffuse",
    founder: "ann",
    authors: ["ann"],
    latest: 1,
    invitations: Map.of_pairs([("rae", "ann")]),
  })

  state.versions.put(key, Version(proposal, "ann", Moment.epoch()))
  state
}

fn may_edit_plan(before: State, id: Str, make_edit: fn(edit Plan)) -> Bool {
  is_allowed(before, id, state => { _ = state.plans.update("p", make_edit) })
}

fn may_write_version(before: State, id: Str, make_edit: fn(edit Version)) -> Bool {
  is_allowed(before, id, state => { _ = state.versions.update(key, make_edit) })
}

// This adds a new stage to the history, so that an edit isn't refused just for leaving that out.
fn may_edit_version(before: State, id: Str, make_edit: fn(edit Version)) -> Bool {
  may_write_version(before, id, row => {
    make_edit(edit row)
    if row.stage != before.versions.get(key)?.stage { row.advance(row.stage, id, Moment.epoch()) }
  })
}

test "a plan keeps its working group and its authors" {
  expect may_edit_plan(with_draft(), "ann", row => row.latest = 2)
  expect not may_edit_plan(with_draft(), "ann", row => row.group = "sources")
  expect not may_edit_plan(with_draft(), "ann", row => row.authors = ["rae"])
  expect not is_allowed(with_draft(), "ann", state => state.plans.remove("p"))
}

test "only its authors change a plan, and joining them takes an invitation" {
  var before = with_draft()
  admit(edit before, "bo")
  expect may_edit_plan(before, "ann", row => row.invitations["bo"] = "ann")
  expect not may_edit_plan(before, each("bo", "rae"), row => row.invitations["bo"] = "ann")
  expect not may_edit_plan(before, "bo", row => row.latest = 2)
  expect not may_edit_plan(before, "bo", row => row.authors.push("bo"))

  _ = before.people.update("ann", person => person.is_active = false)
  expect not may_edit_plan(before, "ann", row => row.latest = 2)
  expect not may_edit_plan(before, "rae", row => row.authors.push("rae"))
}

test "a version's selection and runs never change" {
  expect not may_edit_version(with_draft(), "ann", row => row.proposal.runs = Set.of([1, 2]))
  expect not may_edit_version(
    with_draft(),
    "ann",
    row => row.proposal.selection.charge_pe.below = 9,
  )
  expect not is_allowed(with_draft(), "ann", state => state.versions.remove(key))
}

fn revise(edit state: State, id: Str, by: Str) {
  _ = state.plans.update(id, row => row.latest += 1)
  version = Version(state.version(key).proposal, by, Moment.epoch())
  state.versions.put((id, state.plan(id).latest), version)
}

test "nobody writes more than 2,000 versions" {
  var before = with_draft()
  for id in ["q", "r"] {
    before.plans.put(id, before.plan("p"))
    for _ in 0..999 { revise(edit before, id, "ann") }
  }

  expect is_allowed(before, "ann", state => revise(edit state, "p", "ann"))
  revise(edit before, "p", "ann")
  expect not is_allowed(before, "ann", state => revise(edit state, "p", "ann"))

  // Older data may have more, and those can still move on.
  revise(edit before, "p", "ann")
  expect is_allowed(before, "ann", state => {
    _ = state.versions.update(("p", 3), row => row.advance(:in_review, "ann", Moment.epoch()))
  })
}

const later = Moment.epoch() + 1h

fn with_stage(stage: Stage, comments_close: Moment? = none) -> State {
  var state = with_draft()
  _ = state.versions.update(key, row => {
    row.stage = stage
    row.comments_close = comments_close
  })

  state
}

fn open_comments(edit version: Version) {
  version.stage = :in_comment
  version.comments_close = later
}

test "a version starts as a draft, which only an author submits" {
  expect may_edit_version(with_draft(), "ann", row => row.stage = :in_review)
  expect not may_edit_version(with_draft(), "rae", row => row.stage = :in_review)
  var submitted = with_stage(:in_review).version(key)
  submitted.history[0].stage = :in_review
  expect not is_allowed(with_draft(), "ann", state => state.versions.put(("p", 2), submitted))
}

test "a version's history says who changed its stage and when, and is never rewritten" {
  (before, now) = (with_draft(), Moment.epoch())
  expect may_write_version(before, "ann", row => row.advance(:in_review, "ann", now))
  expect not may_write_version(before, "ann", row => row.advance(:in_review, "rae", now))
  expect not may_write_version(before, "ann", row => row.advance(:in_review, "ann", later))
  expect not may_write_version(before, "ann", row => row.stage = :in_review)
  expect not may_write_version(before, "ann", row => row.history = [])

  approval = StageChange { stage: :approved, by: "rae", at: now }
  expect not may_write_version(before, "rae", row => row.history.push(approval))

  var revised = before.version(key)
  expect is_allowed(before, "ann", state => state.versions.put(("p", 2), revised))
  revised.history.push(approval)
  expect not is_allowed(before, "ann", state => state.versions.put(("p", 2), revised))
}

test "comments open only after a review by someone independent" {
  expect may_edit_version(with_stage(:in_review), "rae", open_comments)
  expect not may_edit_version(with_stage(:in_review), "rae", row => row.stage = :in_comment)
  expect not may_edit_version(with_stage(each(Stage.draft, :rejected)), "rae", open_comments)

  var ann_reviews = with_stage(:in_review)
  admit(edit ann_reviews, "ann", ["diffuse"])
  expect not may_edit_version(ann_reviews, "ann", open_comments)
}

test "a comment period can't be cut short" {
  before = with_stage(:in_comment, later)
  expect not may_edit_version(before, "rae", row => row.comments_close = Moment.epoch())
}

test "a version that has been replaced goes no further" {
  var before = with_stage(:in_review)
  _ = before.plans.update("p", row => row.latest = 2)
  expect not may_edit_version(before, "rae", open_comments)
}

test "an author adds themselves, and only to a draft" {
  expect may_edit_plan(with_draft(), "rae", row => row.authors.push("rae"))
  expect not may_edit_plan(with_draft(), "ann", row => row.authors.push("rae"))
  expect not may_edit_plan(with_stage(:in_comment, later), "rae", row => row.authors.push("rae"))
}

// Bo has objected, and the comment period has just ended.
fn with_objection() -> State {
  var state = with_stage(:in_comment, Moment.epoch())
  admit(edit state, "bo")
  state.comments.put(("p", 1, 1), Comment {
    kind: :objection,
    text: "No",
    by: "bo",
    at: Moment.epoch(),
  })

  _ = state.versions.update(key, row => row.objections = [1])
  state
}

test "an objection stands until whoever raised it, or a reviewer, settles it" {
  expect may_edit_version(with_objection(), each("bo", "rae"), row => row.objections = [])
  expect not may_edit_version(with_objection(), "ann", row => row.objections = [])
}

test "a comment never changes" {
  expect not is_allowed(with_objection(), "bo", state => state.comments.remove(("p", 1, 1)))
}

fn approve(edit version: Version) { version.stage = :approved }

test "approval needs a reviewer, the whole comment period, and no objection" {
  ended = with_stage(:in_comment, Moment.epoch())
  expect may_edit_version(ended, "rae", approve)
  expect not may_edit_version(ended, "ann", approve)
  expect not may_edit_version(with_stage(:in_comment, Moment.epoch() + 1ms), "rae", approve)
  expect not may_edit_version(with_objection(), "rae", approve)
  expect not may_edit_version(with_stage(:in_review, Moment.epoch()), "rae", approve)
}

const no_counts = Counted { by_run: Map() }

fn unblind(edit state: State, by: Str) {
  _ = state.versions.update(key, row => row.advance(:unblinded, by, Moment.epoch()))
  state.results.release(("p", 1, 1), Counted { by_run: Map.of_pairs([(1, 1)]) })
  state.results.record_looks([("ann", "p", 1, 1)], Moment.epoch())
}

test "a result is saved as an author unblinds an approved version, and never changes" {
  expect is_allowed(with_stage(:approved), "ann", state => unblind(edit state, "ann"))
  expect not is_allowed(with_stage(:approved), "rae", state => unblind(edit state, "rae"))
  expect not is_allowed(
    with_stage(:in_comment, Moment.epoch()),
    "ann",
    state => unblind(edit state, "ann"),
  )
  expect not is_allowed(
    with_stage(:approved),
    "ann",
    state => state.results.release(("p", 1, 1), no_counts),
  )

  var before = with_stage(:approved)
  unblind(edit before, "ann")
  expect not is_allowed(before, "ann", state => {
    state.results = Results.new()
    state.results.release(("p", 1, 1), no_counts)
    state.results.record_looks([("ann", "p", 1, 1)], Moment.epoch())
  })
}

fn open_step(edit version: Version) { version.open_next_step(false, "ann", Moment.epoch()) }

fn clear_step(edit version: Version, by: Str = "rae") {
  version.clearances.push(Clearance { by, at: Moment.epoch() })
}

// Ann's version has four steps, of which two are open. She has seen both, and Rae just `seen`.
fn with_open_steps(seen: [Int]) -> State {
  var state = with_stage(:approved)
  nothing = selection.Selection { energy_gev: selection.Cut { below: 0 } }
  _ = state.versions.update(key, row => {
    row.proposal.regions =
      [1, 2, 3, 4].map(step => Region { name: "{step}", step, selection: nothing })
    open_step(edit row)
    clear_step(edit row)
    open_step(edit row)
  })

  state.results.record_looks([("ann", "p", 1, 1), ("ann", "p", 1, 2)], Moment.epoch())
  for step in seen {
    state.results.record_looks([("rae", "p", 1, step)], Moment.epoch())
  }

  state
}

test "a later step is cleared by a reviewer who has seen every step before it, and for good" {
  var before = with_open_steps([1, 2])
  admit(edit before, "ann", ["diffuse"])
  expect may_write_version(before, "rae", row => clear_step(edit row))
  expect not may_write_version(with_open_steps([each(1, 2)]), "rae", row => clear_step(edit row))
  expect not may_write_version(before, "ann", row => clear_step(edit row, "ann"))
  expect not may_write_version(before, "rae", row => clear_step(edit row, "ann"))
  expect not may_write_version(before, "rae", row => row.clearances = [])

  var replaced = copy before
  revise(edit replaced, "p", "ann")
  expect not may_write_version(replaced, "rae", row => clear_step(edit row))

  _ = before.versions.update(key, row => clear_step(edit row))
  expect not may_write_version(before, "rae", row => clear_step(edit row))
}

test "an author opens steps one at a time, each once it's cleared, and for good" {
  var before = with_open_steps([1, 2])
  expect not may_write_version(before, "ann", open_step)
  expect not may_write_version(before, "ann", row => row.openings[0].is_labeled = true)
  expect not may_write_version(before, "ann", row => row.openings.truncate(1))
  expect not may_write_version(before, "ann", row => row.proposal.regions[2].step = 1)

  _ = before.versions.update(key, row => clear_step(edit row))
  expect may_write_version(before, "ann", open_step)
  expect not may_write_version(before, "rae", open_step)
  expect not may_write_version(before, "ann", row => for _ in 0..2 { open_step(edit row) })

  revise(edit before, "p", "ann")
  expect not may_write_version(before, "ann", open_step)
}

test "a look is never forgotten" {
  var before = with_draft()
  before.results.record_looks([("ann", "p", 1, 1)], Moment.epoch())
  expect not is_allowed(before, "ann", state => state.results = Results.new())
}

test "a plan never loses its label" {
  var before = with_draft()
  _ = before.plans.update("p", row => row.latest = 2)
  expect may_edit_plan(before, "ann", row => row.labeled_from = 2)

  _ = before.plans.update("p", row => row.labeled_from = 2)
  expect not may_edit_plan(before, "ann", row => row.labeled_from = none)
  expect not may_edit_plan(before, "ann", row => row.labeled_from = 3)
  expect not may_edit_plan(before, "ann", row => row.latest = 1)
}
