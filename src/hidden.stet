// The tables that hold the hidden events, and what was counted of them. Even the modules that own
// them have to call `expose` to read one, so the claims in main.stet cover every reader, including
// one that's added later. package.stet lets nobody call a function that's added here. Keep the
// fields private, and give these types no more traits, since it can't see those.
import server/store
import ./keys { StepKey, VersionKey }
import ./selection { Events }
import ./vault { Counted, RunNumber }

// What the detector recorded in each run.
pub type Recordings { runs: store.Table<RunNumber, Events> = store.Table() }
pub Recordings is store.Tables { may edit }

pub fn Recordings.new() -> Recordings { Recordings {} }

pub fn Recordings.insert(edit self, run: RunNumber, take events: Events) {
  @runs.insert(run, events)
}

pub fn Recordings.expose(self) -> read store.Table<RunNumber, Events> { @runs }

pub spec fn Recordings.row(self, run: RunNumber) -> Events? { @runs.row(run) }

// Each open step's counts.
pub type SavedCounts { counted: store.Table<StepKey, Counted> = store.Table() }

pub SavedCounts is store.Tables {
  may edit
  counted as store.key_version(2, by: at_first_step)
}

fn at_first_step(old: VersionKey) -> StepKey? {
  (id, number) = old
  (id, number, 1)
}

pub fn SavedCounts.new() -> SavedCounts { SavedCounts {} }

pub fn SavedCounts.insert(edit self, key: StepKey, take counted: Counted) {
  @counted.insert(key, counted)
}

pub fn SavedCounts.expose(self) -> read store.Table<StepKey, Counted> { @counted }

pub spec fn SavedCounts.row(self, key: StepKey) -> Counted? { @counted.row(key) }
