import ./fixtures { ask, building, desk_port, switch_port }

test "a request claims both of its ports, and moves no cable" {
  var state = building()
  expect ask(edit state, :join, desk_port(1), switch_port(1)) == 1
  expect ask(edit state, :join, desk_port(2), switch_port(1)) fails :claimed(_, 1)
  expect ask(edit state, :join, switch_port(1), desk_port(2)) fails :claimed(_, 1)
  expect ask(edit state, :join, desk_port(1), switch_port(2)) fails :claimed(_, 1)
  expect ask(edit state, :join, desk_port(2), switch_port(2)) == 2
  expect state.sockets.size() == 0
}

test "a request has to name two different ports that exist" {
  var state = building()
  missing = each(desk_port(0), desk_port(4), desk_port(-1), Port { panel: "other", number: 1 })
  expect ask(edit state, :join, missing, switch_port(1)) fails :no_such_port(_)
  expect ask(edit state, :join, switch_port(1), missing) fails :no_such_port(_)
  expect ask(edit state, :join, desk_port(1), desk_port(1)) fails :same_port
  expect ask(edit state, :pull, desk_port(1), switch_port(1)) fails :no_such_cable
  expect state.requests.size() == 0
}
