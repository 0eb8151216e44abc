import ./desk
import ./fixtures { ask, building, desk_port, patch_in, stamp, switch_port }

fn one_row(columns: Int) -> Grid { Grid { rows: 1, columns } }

test "a panel grows, shrinks or changes shape, and no other does" {
  var state = building()
  grid =
    each(one_row(1), one_row(3), Grid { rows: 3, columns: 1 }, Grid { rows: 100, columns: 100 })
  resize(edit state, "desks", grid)
  expect state.panels.get("desks") == Panel { closet: "north", name: "desks", grid }
  expect state.panels.get("switch") == building().panels.get("switch")
  expect resize(edit state, "other", grid) fails :no_such_panel
}

test "a panel shrinks as far as its highest port that's cabled or claimed, at either end of a move" {
  var state = building()
  (id, port) = each(("desks", desk_port(2)), ("switch", switch_port(2)))
  number = ask(edit state, :join, desk_port(2), switch_port(2))
  expect resize(edit state, id, one_row(1)) fails CannotResize.claimed(port, number)
  expect state.panels.get(id)?.grid == one_row(3)

  resize(edit state, id, one_row(2))
  desk.approve(edit state, number, stamp)
  expect resize(edit state, id, one_row(1)) fails CannotResize.cabled(port)
  expect state.panels.get(id)?.grid == one_row(2)
}

test "a refusal names the highest port that's in the way" {
  var state = building()
  patch_in(edit state, desk_port(2), switch_port(1))
  _ = ask(edit state, :join, desk_port(3), switch_port(2))
  expect resize(edit state, "desks", one_row(1)) fails :claimed(Port { number: 3, .. }, 2)
}

test "a port that's no longer in use can be removed, and comes back free" {
  var state = building()
  patch_in(edit state, desk_port(3), switch_port(1))
  patch_in(edit state, desk_port(1), switch_port(1))
  desk.reject(edit state, ask(edit state, :join, desk_port(2), switch_port(2)), stamp)
  resize(edit state, "desks", one_row(1))
  expect ask(edit state, :join, desk_port(3), switch_port(3)) fails :no_such_port(_)

  resize(edit state, "desks", one_row(3))
  expect state.socket(desk_port(3)).far_end is none
  patch_in(edit state, desk_port(3), switch_port(3))
  expect state.socket(desk_port(3)).far_end == switch_port(3)
}
