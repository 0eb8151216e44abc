// Corrects a panel's size.
import ./grid { Grid }
import ./patch { Port }
import ./soundness { is_sound, is_used, would_lose_used_port }
import ./state { Panel, State }

pub type CannotResize = no_such_panel | cabled(Port) | claimed(port: Port, by: Int)

// Ports keep their numbers, so a smaller panel loses its highest ones. It's refused if one of those
// is in use, and the refusal names the highest, which tells the lead how many ports are needed.
pub fn resize(edit state: State, id: Str, grid: Grid) {
  claim if is_sound(old state) { is_sound(state) }

  spec was = (old state).panels.row(id)
  claim succeeds
    == (was is not none and not would_lose_used_port(old state, id, grid.rows * grid.columns))
  claim if succeeds and was is some(sized) { state.panels.row(id) == some(Panel { ..sized, grid }) }

  // A refusal changes nothing, and nor does the second half of a double click.
  claim if fails or was?.grid == some(grid) { identical(state, old state) }
  claim state.panels.differs_only_at((old state).panels, id)

  panel = state.panels.get(id) else fail CannotResize.no_such_panel
  if panel.grid == grid { return }

  for number in reverse grid.port_count() + 1..=panel.grid.port_count() {
    invariant every higher in number + 1..=panel.grid.port_count() {
      not is_used(old state, Port { panel: id, number: higher })
    }

    port = Port { panel: id, number }
    if state.socket(port).far_end is not none { fail CannotResize.cabled(port) }
    if state.claim_on(port) is some(request) { fail CannotResize.claimed(port, request) }
  }

  state.panels.put(id, Panel { ..panel, grid })
  state.resizes += 1
}
