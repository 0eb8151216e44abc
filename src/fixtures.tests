// A small building for the tests that need no server.
import ./desk
import ./grid { Grid }
import ./patch { Action, Move, Port, Stamp }
import ./state { Closet, Panel, State }

pub const stamp = Stamp { by: "ann", at: Moment.epoch() }

// It has one closet, with three desk ports and three switch ports.
pub fn building() -> State {
  var state = State {}
  state.closets.insert("north", Closet { name: "North" })
  for id in ["desks", "switch"] {
    state.panels.insert(id, Panel { closet: "north", name: id, grid: Grid { rows: 1, columns: 3 } })
  }

  state
}

pub fn desk_port(number: Int) -> Port { Port { panel: "desks", number } }
pub fn switch_port(number: Int) -> Port { Port { panel: "switch", number } }

pub fn ask(edit state: State, action: Action, from: Port, to: Port, filed: Stamp = stamp) -> Int {
  desk.file(edit state, Move { action, from, to }, "a desk move", "T-1", filed)
}

// Files a join and approves it.
pub fn patch_in(edit state: State, from: Port, to: Port) {
  number = ask(edit state, :join, from, to)
  desk.approve(edit state, number, stamp)
}
