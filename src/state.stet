// The stored data, and the rules that every change to it has to pass.
import unicode
import server/saved_state { Tx }
import server/store

// A technician's role is 0.
pub const lead_role = 1

pub type Name = Text
  where 1 <= unicode.trim(it).size and it.char_count() <= 80, "must be 1 to 80 characters"

pub data Closet { name: Name }
pub data ClosetIndexes { name: store.Index<Text> }

pub ClosetIndexes is store.Indexes<Text, Closet> {
  fn add_keys(edit self, _id: Text, closet: Closet) {
    @name.add_unique(unicode.name_key(closet.name))
  }
}

pub data State { closets: store.Table<Text, Closet, store.InMemory, ClosetIndexes> = store.Table() }
pub State is store.Tables

pub const database = saved_state.Database<State>.new()

pub State is saved_state.Stored {
  keeps_members = true

  fn rules(before: State, after: State, edit tx: Tx) {
    // A new table won't compile until it's listed here.
    State { closets } = after

    is_lead = tx.role >= lead_role
    tx.guard_rule(
      "only a lead changes the closets",
      closets.all_changes(before.closets, (_, _, _) => is_lead),
    )
  }
}
