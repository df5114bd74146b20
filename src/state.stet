// The stored data, and the rules that every change to it follows.
import server/saved_state { Tx }
import server/store
import ./selection { Events }
import ./vault { RunNumber, Vault }

// The role of the admin, who admits people and loads the data.
pub const admin_role = 1

pub type GroupName = Text where 1 <= it.size <= 60
pub type GroupNames = Set<GroupName> where it.size <= 100

// Someone who has been admitted to the collaboration. The row stays after they leave, since the
// record names them.
pub data Person { name: Text, reviews: GroupNames, is_active: Bool }

pub const practice_key = "sample"

// All that may be known about a detector run before it's opened. Its events are in the vault.
pub data Run { loaded_at: Moment }

pub type State {
  pub people: store.Table<Text, Person> = store.Table(),    // by the id that they sign in with
  pub practice: store.Table<Text, Events> = store.Table(),  // one row, under practice_key
  pub runs: store.Table<RunNumber, Run> = store.Table(),
  pub vault: Vault = Vault.new(),
}

pub State is store.Tables

pub const database = saved_state.Database<State>.new()

pub fn State.is_collaborator(self, id: Str) -> Bool {
  @people.get(id) is some(person) and person.is_active
}

pub State is saved_state.Stored {
  keeps_members = true

  // This runs after every change, whichever route made it. If a rule is broken, nothing is saved.
  fn rules(before: State, after: State, edit tx: Tx) {
    // A new table won't compile until it's listed here.
    State { people, practice, runs, vault } = after
    is_admin = tx.role >= admin_role

    tx.guard_rule(
      "only the admin changes who takes part, and nobody is forgotten",
      people.all_changes(before.people, (_, _, person) => is_admin and person is not none),
    )

    tx.guard_rule(
      "only the admin loads the practice sample",
      practice.all_changes(before.practice, (_, _, _) => is_admin),
    )

    tx.guard_rule(
      "only the admin loads a run, and it never changes",
      runs.all_changes(before.runs, (_, old_run, _) => is_admin and old_run is none)
        and vault.only_gained(before.vault, is_admin),
    )
  }
}
