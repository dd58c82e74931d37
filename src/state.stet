// The stored data, and the rules that every change to it has to pass.
import server/private_rows { Private }
import server/saved_state { Tx }
import server/store

pub type MissionName = Text where 1 <= it.size <= 200

pub data Mission { name: MissionName, founder_id: Text }

data MissionIndexes { founder: store.Index<Text> }

MissionIndexes is store.Indexes<Text, Private<Mission>> {
  fn add_keys(edit self, _id: Text, stored: Private<Mission>) {
    @founder.add(stored.read_for_index(@founder).founder_id)
  }
}

// The owner of every Private row is its mission.
pub type State {
  pub missions: store.Table<Text, Private<Mission>, store.InMemory, MissionIndexes> = store.Table(),
}

pub State is store.Tables

pub const database = saved_state.Database<State>.new()

pub State is saved_state.Stored {
  keeps_members = true

  fn rules(before: State, after: State, edit tx: Tx) {
    State { missions } = after  // A new table won't compile until it's listed here.

    tx.guard_rule(
      "a member founds at most 100 missions",
      missions.count_by(it => it.founder, tx.user_id) <= 100,
      message: "You have founded too many missions.",
    )
  }
}
