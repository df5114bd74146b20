// The stored data, and the rules that every change to it follows.
import error
import server/saved_state { Tx }
import server/store
import ./consistency
import ./keys { CommentKey, LookKey, StepKey, VersionKey, number_of, plan_of }
import ./labeling
import ./looks
import ./plan { Clearance, Comment, GroupName, Plan, Stage, StageChange, Version, VersionNumber }
import ./results { Results }
import ./selection { Events }
import ./unsaved_count { UnsavedCount }
import ./vault { RunNumber, Vault }

// The role of the admin, who admits people and loads the data.
pub const admin_role = 1

pub type GroupNames = Set<GroupName> where it.size <= 100

// Someone who has been admitted to the collaboration. The row stays after they leave, since the
// record names them.
pub data Person { name: Text, reviews: GroupNames, is_active: Bool }

pub const practice_key = "sample"

// All that may be known about a detector run before it's opened. Its events are in the vault.
pub data Run { loaded_at: Moment }

pub data PlanIndexes { founder: store.Index<Text> }

pub PlanIndexes is store.Indexes<Text, Plan> {
  fn add_keys(edit self, _id: Text, row: Plan) { @founder.add(row.founder) }
}

pub data VersionIndexes { permitted_run: store.Index<RunNumber>, writer: store.Index<Text> }

pub VersionIndexes is store.Indexes<VersionKey, Version> {
  fn add_keys(edit self, _key: VersionKey, row: Version) {
    claim every run: RunNumber {
      @permitted_run.has(run)
        == ((old @permitted_run).has(run)
          or (row.stage is :approved | :partly_unblinded | :unblinded
            and row.proposal.runs.has(run)))
    }

    claim every id: Text {
      @writer.has(id) == ((old @writer).has(id) or row.history.first()?.by == id)
    }

    if row.history.first() is some(first) { @writer.add(first.by) }
    if row.stage is :approved | :partly_unblinded | :unblinded {
      for run in row.proposal.runs { @permitted_run.add(run) }
    }
  }
}

pub data CommentIndexes { writer: store.Index<(Text, VersionNumber, Text)> }

pub CommentIndexes is store.Indexes<CommentKey, Comment> {
  fn add_keys(edit self, key: CommentKey, row: Comment) {
    (id, number, _) = key
    @writer.add((id, number, row.by))
  }
}

pub type State {
  pub people: store.Table<Text, Person> = store.Table(),    // by the id that they sign in with
  pub practice: store.Table<Text, Events> = store.Table(),  // one row, under practice_key
  pub runs: store.Table<RunNumber, Run> = store.Table(),
  pub vault: Vault = Vault.new(),
  pub plans: store.Table<Text, Plan, store.InMemory, PlanIndexes> = store.Table(),
  pub versions: store.Table<VersionKey, Version, store.InMemory, VersionIndexes> = store.Table(),
  pub comments: store.Table<CommentKey, Comment, store.InMemory, CommentIndexes> = store.Table(),
  pub results: Results = Results.new(),
}

pub State is store.Tables

pub const database = saved_state.Database<State>.new()

pub fn State.is_collaborator(self, id: Str) -> Bool {
  @people.get(id) is some(person) and person.is_active
}

pub fn State.name_of(self, id: Str) -> Text {
  @people.get(id)?.name else panic("only collaborators act, and their rows are never removed")
}

pub fn State.plan(self, id: Str) -> Plan { error.found(@plans.get(id)) }

pub fn State.version(self, key: VersionKey) -> Version { error.found(@versions.get(key)) }

// Whether a version has the label now.
pub fn State.is_changed_after_looking(self, key: VersionKey) -> Bool {
  @plan(plan_of(key)).is_changed_after_looking(number_of(key))
}

// How many of a version's steps are open, or 0 if it isn't written yet.
pub spec fn State.open_steps(self, key: VersionKey) -> Int {
  version = @versions.row(key) else return 0
  version.open_steps()
}

pub spec fn State.is_latest_at(self, key: VersionKey, stage: Stage) -> Bool {
  (id, number) = key
  @plans.row(id)?.latest == number and @versions.row(key)?.stage == stage
}

// Returns a version that's to be acted on. A request names the version, so that nobody approves a
// revision that came in after they read the plan.
pub fn State.latest_at(self, key: VersionKey, stage: Stage) -> Version {
  version = @version(key)
  if number_of(key) != @plan(plan_of(key)).latest {
    fail error.conflict("a later version has replaced this one", code: "superseded")
  }

  if version.stage != stage {
    fail error.conflict("its stage is {version.stage}, not {stage}", code: "wrong_stage")
  }

  version
}

pub State is saved_state.Stored {
  keeps_members = true

  // This runs after every change, whichever route made it. If a rule is broken, nothing is saved.
  // Each rule is also proved of every route.
  fn rules(before: State, after: State, edit tx: Tx) {
    // A new table won't compile until it's listed here.
    State { people, practice, runs, vault, plans, versions, comments, results } = after
    is_admin = tx.role >= admin_role

    kept_people = tx.keeps_rule(
      "only the admin changes who takes part, and nobody is forgotten",
      people.all_changes(before.people, (_, _, person) => is_admin and person is not none),
    )
    proved require kept_people

    kept_practice = tx.keeps_rule(
      "only the admin loads the practice sample",
      practice.all_changes(before.practice, (_, _, _) => is_admin),
    )
    proved require kept_practice

    kept_runs = tx.keeps_rule(
      "only the admin loads a run, and it never changes",
      runs.all_changes(before.runs, (_, old_run, _) => is_admin and old_run is none)
        and vault.only_gained(before.vault, is_admin),
    )
    proved require kept_runs

    kept_team = tx.keeps_rule(
      "a plan keeps its working group and its authors",
      plans.all_changes(before.plans, (_, old_plan, new_plan) => {
        was = old_plan else return true
        new_plan is some(now)
          and now.group == was.group
          and was.authors.all(id => now.authors.has(id))
      }),
    )
    proved require kept_team

    kept_ownership = tx.keeps_rule(
      "only its authors change a plan, and joining them takes an invitation",
      plans.all_changes(before.plans, (_, old_plan, new_plan) => {
        row = new_plan else return false
        if not (before.is_collaborator(tx.user_id) and row.authors.has(tx.user_id)) { return false }
        was = old_plan else return true
        was.authors.has(tx.user_id)
          or (was.invitations.get(tx.user_id) is some(host) and before.is_collaborator(host))
      }),
    )
    proved require kept_ownership

    kept_proposal = tx.keeps_rule(
      "a version's selection and runs never change",
      versions.all_changes(before.versions, (_, old_version, new_version) => {
        old_version is none or new_version?.proposal == old_version?.proposal
      }),
    )
    proved require kept_proposal

    kept_quota = tx.keeps_rule(
      "nobody writes more than 2,000 versions",
      versions.all_changes(before.versions, (_, old_version, _) => {
        old_version is not none or versions.count_by(it => it.writer, tx.user_id) <= 2_000
      }),
    )
    proved require kept_quota

    kept_stages = tx.keeps_rule(
      "a version reaches each stage in order, when the right person says so",
      versions.all_changes(before.versions, (key, old_version, new_version) => {
        version = new_version else return false
        was = old_version else return version.stage is :draft
        if version.stage == was.stage { return version.comments_close == was.comments_close }
        is_due_stage(before, key, was, version, tx.user_id, tx.now)
      }),
    )
    proved require kept_stages

    kept_history = tx.keeps_rule(
      "a version's history says who changed its stage and when, and is never rewritten",
      versions.all_changes(before.versions, (_, old_version, new_version) => {
        version = new_version else return false
        change = StageChange { stage: version.stage, by: tx.user_id, at: tx.now }
        was = old_version else return version.history == [change]
        if version.stage == was.stage { return version.history == was.history }
        version.history == was.history + [change]
      }),
    )
    proved require kept_history

    kept_consent = tx.keeps_rule(
      "an author adds themselves, and only to a draft",
      plans.all_changes(before.plans, (id, old_plan, new_plan) => {
        row = new_plan else return false
        row.authors.all(author => {
          (old_plan is some(was) and was.authors.has(author))
            or (author == tx.user_id and versions.get((id, row.latest))?.stage is some(:draft))
        })
      }),
    )
    proved require kept_consent

    kept_objections = tx.keeps_rule(
      "an objection stands until whoever raised it, or a reviewer, settles it",
      versions.all_changes(before.versions, ((id, number), old_version, new_version) => {
        was = old_version else return true
        version = new_version else return false
        was.objections.all(objection => {
          version.objections.has(objection)
            or (before.comments.get((id, number, objection)) is some(comment)
              and comment.by == tx.user_id)
            or is_reviewer(before, id, tx.user_id)
        })
      }),
    )
    proved require kept_objections

    kept_comments =
      tx.keeps_rule("a comment never changes", comments.all_old_rows(before.comments, _ => false))
    proved require kept_comments

    kept_clearances = tx.keeps_rule(
      "a later step is cleared by a reviewer who has seen every step before it, and for good",
      versions.all_changes(before.versions, (key, old_version, new_version) => {
        version = new_version else return false
        was = old_version else return version.clearances.is_empty()
        if version.clearances == was.clearances { return true }
        version.clearances == was.clearances + [Clearance { by: tx.user_id, at: tx.now }]
          and is_due_clearance(before, key, was, tx.user_id)
      }),
    )
    proved require kept_clearances

    kept_openings = tx.keeps_rule(
      "an author opens steps one at a time, each once it's cleared, and for good",
      versions.all_changes(before.versions, (key, old_version, new_version) => {
        version = new_version else return false
        was = old_version else return version.openings.is_empty()
        if version.open_steps() == was.open_steps() { return version.openings == was.openings }
        is_due_opening(before, key, was, version, tx.user_id, tx.now)
      }),
    )
    proved require kept_openings

    kept_results = tx.keeps_rule(
      "a step's counts are saved as it's opened, and never change",
      results.only_gained(before.results, ((id, number, step)) => {
        was = before.versions.get((id, number)) else return false
        version = versions.get((id, number)) else return false
        was.open_steps() < step <= version.open_steps()
      }),
    )
    proved require kept_results

    kept_looks = tx.keeps_rule(
      "a look is never forgotten",
      results.looks.all_old_rows(before.results.looks, _ => false),
    )
    proved require kept_looks

    kept_label = tx.keeps_rule(
      "a plan never loses its label",
      plans.all_changes(before.plans, (_, old_plan, new_plan) => {
        was = old_plan else return true
        new_plan is some(row)
          and row.latest >= was.latest
          and (was.labeled_from is none or row.labeled_from == was.labeled_from)
      }),
    )
    proved require kept_label

    // These are only proved, since checking them would repeat each comparison, or read every row.
    if not tx.skips_proof {
      proved require every id: Text { labeling.is_label_kept_or_earned(before, after, id) }
      proved require every id: Text {
        if labeling.calls_for_comparison(before, after, id) {
          labeling.is_rightly_labeled(before, after, id)
        }
      }

      proved require every look: LookKey {
        looks.is_look_kept_or_taken(before, after, look, tx.user_id)
      }

      proved require every key: StepKey {
        if consistency.is_rightly_counted(before, key) {
          consistency.is_rightly_counted(after, key)
        }
      }

      proved require every made: UnsavedCount {
        if made.is_from(before) { made.is_from(after) }
      }

      proved require if consistency.holds(before) { consistency.holds(after) }
      proved require if consistency.holds(before) {
        every key: VersionKey { labeling.is_label_final(before, after, key) }
      }

      proved require if consistency.holds(before) {
        every key: StepKey { labeling.is_blind_or_labeled(before, after, key) }
      }
    }
  }
}

// The rules' helpers don't call access.stet, or a mistake there would change them with the routes.
fn is_reviewer(state: State, id: Str, by: Str) -> Bool {
  row = state.plans.get(id) else return false
  person = state.people.get(by) else return false
  person.is_active and person.reviews.has(row.group) and not row.authors.has(by)
}

// Whether `by` may move a version on from `was` to `next`.
fn is_due_stage(
  state: State,
  key: VersionKey,
  was: Version,
  next: Version,
  by: Str,
  now: Moment,
) -> Bool {
  (id, number) = key
  row = state.plans.get(id) else return false
  by_author = state.is_collaborator(by) and row.authors.has(by)
  by_reviewer = is_reviewer(state, id, by)
  number == row.latest and match (was.stage, next.stage) {
    (:draft, :in_review) => by_author
    (:in_review, :rejected) => by_reviewer
    (:in_review, :in_comment) => by_reviewer and next.comments_close is some(close) and now < close
    (:in_comment, :approved) => {
      by_reviewer
        and was.objections.is_empty()
        and was.comments_close is some(close)
        and close <= now
    }
    (:approved, :partly_unblinded | :unblinded) => by_author
    (:partly_unblinded, :unblinded) => by_author
    else => false
  }
}

// Whether `by` may clear the first step that `was` hasn't had cleared.
fn is_due_clearance(state: State, key: VersionKey, was: Version, by: Str) -> Bool {
  (id, number) = key
  state.plans.get(id)?.latest == number
    and is_reviewer(state, id, by)
    and was.stage is :partly_unblinded
    and was.open_steps() == was.clearances.size + 1
    and every step in 1..=was.open_steps() { state.results.looks.has((by, id, number, step)) }
}

// Whether `by` may open a step, and `next` has just that one more open than `was`.
fn is_due_opening(
  state: State,
  key: VersionKey,
  was: Version,
  next: Version,
  by: Str,
  now: Moment,
) -> Bool {
  (id, number) = key
  row = state.plans.get(id) else return false
  is_recorded = match next.openings.last() {
    some(last) if not was.proposal.regions.is_empty() =>
      next.openings == was.openings + [last] and last.at == now
    else => next.openings == was.openings
  }

  number == row.latest
    and state.is_collaborator(by)
    and row.authors.has(by)
    and was.stage is :approved | :partly_unblinded
    and was.open_steps() <= was.clearances.size
    and next.open_steps() == was.open_steps() + 1
    and is_recorded
}
