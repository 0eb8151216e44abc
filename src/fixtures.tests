// A small building for the tests that need no server.
import server/members
import server/saved_state { Tx }
import ./desk
import ./grid { Grid }
import ./patch { Action, Move, Moves, Port, Stamp }
import ./state { Closet, Panel, State, database }

pub const stamp = Stamp { by: "ann", at: Moment.epoch() }

// It has one closet, with three desk ports and three switch ports.
pub fn building() -> State {
  var state = State {}
  state.closets.insert("north", Closet { name: "North" })
  for id in ["desks", "switch"] {
    state.panels.insert(id, Panel { closet: "north", name: id, grid: Grid { rows: 1, columns: 3 } })
  }

  state
}

// Returns a change that's made by the member who has this name.
pub fn change_by(name: Str, role: Int) -> Tx {
  var joining = saved_state.fake_tx("", Moment.epoch())
  member = members.add_account(edit joining, name, members.no_password(), database)
  var tx = saved_state.fake_tx(member.id, Moment.epoch(), role)
  tx.members = joining.members
  tx
}

pub fn desk_port(number: Int) -> Port { Port { panel: "desks", number } }
pub fn switch_port(number: Int) -> Port { Port { panel: "switch", number } }

pub fn ask(edit state: State, action: Action, from: Port, to: Port, signed: Stamp = stamp) -> Int {
  ask_all(edit state, [Move { action, from, to }], signed)
}

pub fn ask_all(edit state: State, moves: Moves, signed: Stamp = stamp) -> Int {
  desk.file(edit state, moves, "a desk move", "T-1", signed)
}

// These move a cable between a desk port and a switch port.
pub fn join(from: Int, to: Int) -> Move {
  Move { action: :join, from: desk_port(from), to: switch_port(to) }
}

pub fn pull(from: Int, to: Int) -> Move { Move { ..join(from, to), action: :pull } }

// Files a join and approves it.
pub fn patch_in(edit state: State, from: Port, to: Port) {
  number = ask(edit state, :join, from, to)
  desk.approve(edit state, number, stamp)
}
