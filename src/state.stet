// The stored data, and the rules that every change to it has to pass.
import server/saved_state { Tx }
import server/store
import ./access

const name_bytes = ascii_set("abcdefghijklmnopqrstuvwxyz0123456789-")

pub type Name = Text where 1 <= it.size <= 40 and it.bytes.all(byte => name_bytes.has(byte))

// A room's part of the spare energy, as a weight that's compared with the other rooms'.
pub type Share = Int where 0 <= it <= 1_000
pub data Room { share: Share }

pub type State { pub rooms: store.Table<Text, Room> = store.Table() }
pub State is store.Tables

pub const database = saved_state.Database<State>.new()

pub State is saved_state.Stored {
  fn rules(before: State, after: State, edit tx: Tx) {
    State { rooms } = after

    same_setup = rooms.all_changes(before.rooms, (_, was, now) => was == now)
    is_technician = tx.role == access.technician_role
    tx.guard_rule("only a technician changes the setup", is_technician or same_setup)

    tx.guard_rule("at most 100 rooms", rooms.size() <= 100, message: "There are too many rooms.")
  }
}
