// The two tables that hold hidden events. Even the modules that own them have to call `expose` to
// read one, so the claims in main.stet cover every reader, including one that's added later. Add no
// other way to read them here.
import server/store
import ./plan { VersionKey }
import ./selection { Events }
import ./vault { Counted, RunNumber }

// What the detector recorded in each run.
pub type Recordings { runs: store.Table<RunNumber, Events> = store.Table() }
pub Recordings is store.Tables { may edit }

pub fn Recordings.new() -> Recordings { Recordings {} }

pub fn Recordings.insert(edit self, run: RunNumber, take events: Events) {
  @runs.insert(run, events)
}

pub fn Recordings.expose(self) -> read store.Table<RunNumber, Events> { @runs }

pub spec fn Recordings.row(self, run: RunNumber) -> Events? { @runs.row(run) }

// Each result's copies of the events that it counted.
pub type Copies { counted: store.Table<VersionKey, Counted> = store.Table() }
pub Copies is store.Tables { may edit }

pub fn Copies.new() -> Copies { Copies {} }

pub fn Copies.insert(edit self, key: VersionKey, take counted: Counted) {
  @counted.insert(key, counted)
}

pub fn Copies.expose(self) -> read store.Table<VersionKey, Counted> { @counted }

pub spec fn Copies.row(self, key: VersionKey) -> Counted? { @counted.row(key) }
