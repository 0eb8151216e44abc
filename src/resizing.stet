// Corrects a panel's size.
import ./grid { Grid }
import ./patch { Port }
import ./state { Panel, State }

pub type CannotResize = no_such_panel | cabled(Port) | claimed(port: Port, by: Int)

// Ports keep their numbers, so a smaller panel loses its highest ones. It's refused if one of those
// is in use, and the refusal names the highest, which tells the lead how many ports are needed.
pub fn resize(edit state: State, id: Str, grid: Grid) {
  panel = state.panels.get(id) else fail CannotResize.no_such_panel
  if panel.grid == grid { return }

  for number in reverse grid.port_count() + 1..=panel.grid.port_count() {
    port = Port { panel: id, number }
    if state.socket(port).far_end is not none { fail CannotResize.cabled(port) }
    if state.claim_on(port) is some(request) { fail CannotResize.claimed(port, request) }
  }

  state.panels.put(id, Panel { ..panel, grid })
  state.resizes += 1
}
