// These tests break each rule on purpose. The routes never do, so nothing else would notice if one
// were weakened.
import server/saved_state
import ./desk
import ./fixtures {
  ask, ask_all, building, change_by, desk_port, join, patch_in, pull, stamp, switch_port,
}
import ./patch { Action, FiledMove, Move, PatchRequest, Socket, Status }
import ./state { Closet }

// Returns the name of the rule that an edit breaks, or "". It starts with a cable between the two
// ports numbered 1, and with two requests pending: 2 joins the ports numbered 2, and 3 those
// numbered 3.
fn broken_by(role: Int = lead_role, make_edit: fn(edit State)) -> Text {
  var before = building()
  patch_in(edit before, desk_port(1), switch_port(1))
  for n in [2, 3] { _ = ask(edit before, :join, desk_port(n), switch_port(n)) }
  broken_from(before, role, make_edit)
}

fn broken_from(before: State, role: Int, make_edit: fn(edit State), by: Str = "ann") -> Text {
  var after = copy before, tx = change_by(by, role)
  make_edit(edit after)
  saved_state.run_rules(before, after, edit tx)
  if tx.broken_rule is some(failure) { "{failure.text()}" } else { "" }
}

fn set_status(edit state: State, number: Int, status: Status) {
  expect state.requests.update(number, request => {
    request.status = status
    request.decided = stamp
  })
}

test "closets and panels are added by a lead, and never removed" {
  closet = Closet { name: "South" }
  expect broken_by(state => state.closets.insert("south", closet)) == ""
  expect broken_by(0, state => state.closets.insert("south", closet)).contains("only ever added")
  expect broken_by(state => state.panels.remove("desks")).contains("only ever added")

  stray = Panel { closet: "south", name: "A", grid: Grid { rows: 1, columns: 1 } }
  expect broken_by(state => state.panels.insert("a", stray)).contains("a closet that exists")

  expect broken_by(0, state => state.panels.insert("a", Panel { ..stray, closet: "north" }))
    .contains("only ever added")
}

fn edit_desks(edit state: State, make_edit: fn(edit Panel)) {
  expect state.panels.update("desks", panel => make_edit(edit panel))
}

test "only a lead resizes a panel, and its name and closet never change" {
  expect broken_by(state => edit_desks(edit state, it => { it.grid.rows = 2 })) == ""
  expect broken_by(0, state => edit_desks(edit state, it => { it.grid.rows = 2 }))
    .contains("added or resized")
  expect broken_by(state => edit_desks(edit state, it => { it.name = "A" }))
    .contains("added or resized")
  expect broken_by(state => {
    state.closets.insert("south", Closet { name: "South" })
    edit_desks(edit state, it => { it.closet = "south" })
  }).contains("added or resized")
}

test "a panel loses no port that's cabled or claimed" {
  var before = building()
  (used, columns) = (each(1, 2, 3), each(1, 2, 3))
  number = ask(edit before, :join, desk_port(used), switch_port(1))
  if each(false, true) { desk.approve(edit before, number, stamp) }

  broken = broken_from(before, lead_role, state => {
    edit_desks(edit state, it => { it.grid.columns = columns })
  })

  expect if used <= columns { broken == "" } else { broken.contains("cabled or claimed") }
}

test "only a lead decides a request, and nothing else about it changes" {
  expect broken_by(state => desk.approve(edit state, 2, stamp)) == ""
  expect broken_by(0, state => desk.approve(edit state, 2, stamp)).contains("only once")
  expect broken_by(state => set_status(edit state, 1, :rejected)).contains("only once")
  expect broken_by(state => state.requests.remove(3)).contains("only once")
  expect broken_by(state => {
    _ = state.requests.update(2, request => { request.ticket = "T-2" })
  }).contains("only once")
}

test "only its filer withdraws a request, whatever their role" {
  var before = building()
  number = ask(edit before, :join, desk_port(1), switch_port(1))
  role = each(0, lead_role)
  expect broken_from(before, role, state => set_status(edit state, number, :withdrawn)) == ""
  expect broken_from(before, role, state => set_status(edit state, number, :withdrawn), by: "bo")
    .contains("only once")
}

test "a filer can't decide their request, or withdraw it once it's decided" {
  expect broken_by(0, state => set_status(edit state, 2, :rejected)).contains("only once")
  expect broken_by(state => set_status(edit state, 1, :withdrawn)).contains("only once")
}

test "a withdrawal is final, and moves no cable" {
  var before = building()
  number = ask(edit before, :join, desk_port(1), switch_port(1))
  expect broken_from(before, lead_role, state => {
    desk.approve(edit state, number, stamp)
    set_status(edit state, number, :withdrawn)
  }).contains("only as a request is applied")

  desk.withdraw(edit before, number, stamp)
  status = each(Status.pending, Status.applied, Status.rejected, Status.outdated)
  expect broken_from(before, lead_role, state => set_status(edit state, number, status))
    .contains("only once")
}

// A request's page goes by `decided`, and the queue by `status`, so the two have to agree.
test "a decision has both an outcome and who made it" {
  expect broken_by(state => set_status(edit state, 2, :pending)).contains("only once")
  expect broken_by(state => {
    _ = state.requests.update(2, request => { request.status = :rejected })
  }).contains("only once")
}

fn request_for(state: State, moves: [Move]) -> PatchRequest {
  recorded = moves.map(move => {
    FiledMove { move, from_was: state.socket(move.from), to_was: state.socket(move.to) }
  })

  PatchRequest { moves: Frozen.of(recorded), reason: "a desk move", ticket: "T-1", filed: stamp }
}

// Returns the rule that's broken by filing an edited copy of a fair request.
fn broken_by_filing(number: Int = 4, make_edit: fn(edit PatchRequest)) -> Text {
  broken_by(0, state => {
    var request = request_for(state, [pull(1, 1)])
    make_edit(edit request)
    state.requests.insert(number, request)
  })
}

test "a request is filed undecided, and at the back of the queue" {
  expect broken_by_filing(_ => {}) == ""
  expect broken_by_filing(request => { request.status = :rejected }).contains("only once")
  expect broken_by_filing(request => { request.decided = stamp }).contains("only once")
  expect broken_by_filing(each(0, 5), _ => {}).contains("back of the queue")
}

test "a request records what its ports hold as it's filed" {
  expect broken_by_filing(request => request.moves.edit_value(moves => {
    moves[0].from_was = Socket {}
  })).contains("as they are")

  expect broken_by_filing(request => request.moves.edit_value(moves => {
    moves[0].to_was.changed_by = 2
  })).contains("as they are")
}

test "a request names two ports, and a pull names the ends of a cable" {
  (action, to) =
    each((Action.join, desk_port(1)), (Action.join, switch_port(4)), (Action.pull, switch_port(2)))
  var before = building()
  patch_in(edit before, desk_port(1), switch_port(1))
  request = request_for(before, [Move { action, from: desk_port(1), to }])
  expect broken_from(before, 0, state => state.requests.insert(2, request)).contains("can be made")
}

test "a request isn't applied out of turn, or after its ports have changed" {
  expect broken_by(state => set_status(edit state, 3, :applied)).contains("first request")

  var before = building()
  _ = ask(edit before, :join, desk_port(1), switch_port(1))
  before.sockets.put(desk_port(1), Socket { changed_by: 9 })
  expect broken_from(before, lead_role, state => set_status(edit state, 1, :applied))
    .contains("ports have changed")
}

test "the cabling changes only by an approval" {
  expect broken_by(
    state => for port in [desk_port(1), switch_port(1)] {
      state.sockets.put(port, Socket { changed_by: 2 })
    }
  ).contains("only as a request is applied")
}

test "an approval can't leave a cable with a bad end" {
  ends: List<(Port, Port?)> = each(
    [(desk_port(1), none)],                                            // One end is left behind.
    [(desk_port(3), desk_port(3))],                                    // It loops back.
    [(desk_port(3), switch_port(1))],                                  // It shares a port.
    [(desk_port(3), switch_port(4)), (switch_port(4), desk_port(3))],  // There's no such port.
  )
  expect broken_by(state => {
    desk.approve(edit state, 2, stamp)
    for (port, far_end) in ends { state.sockets.put(port, Socket { far_end, changed_by: 2 }) }
  }).contains("two different ports")
}

const as_requested = "only as the applied request says"

test "an approval can't pull another cable" {
  expect broken_by(state => {
    desk.approve(edit state, 2, stamp)
    for port in [desk_port(1), switch_port(1)] { state.sockets.put(port, Socket { changed_by: 2 }) }
  }).contains(as_requested)
}

test "an approval can't add another cable, or mark another port as changed" {
  ends: List<(Port, Port?)> = each(
    [(desk_port(3), switch_port(3)), (switch_port(3), desk_port(3))],
    [(desk_port(3), none)],  // This alone would have request 3 rejected.
  )
  expect broken_by(state => {
    desk.approve(edit state, 2, stamp)
    for (port, far_end) in ends { state.sockets.put(port, Socket { far_end, changed_by: 2 }) }
  }).contains(as_requested)
}

test "a join can't also join the ports that it frees" {
  var before = building()
  for n in [1, 2] { patch_in(edit before, desk_port(n), switch_port(n)) }
  number = ask(edit before, :join, desk_port(1), switch_port(2))
  expect broken_from(before, lead_role, state => {
    desk.approve(edit state, number, stamp)
    state.sockets.put(desk_port(2), Socket { far_end: switch_port(1), changed_by: number })
    state.sockets.put(switch_port(1), Socket { far_end: desk_port(2), changed_by: number })
  }).contains(as_requested)
}

test "a request isn't marked as applied unless its cable moves" {
  expect broken_by(state => set_status(edit state, 2, :applied)).contains("is carried out")

  var before = building()
  patch_in(edit before, desk_port(1), switch_port(1))
  pull = ask(edit before, :pull, desk_port(1), switch_port(1))
  expect broken_from(before, lead_role, state => set_status(edit state, pull, :applied))
    .contains("is carried out")
}

test "a request is outdated only if its ports have changed" {
  expect broken_by(state => set_status(edit state, each(2, 3), :outdated))
    .contains("is outdated only")
  expect broken_by(state => set_status(edit state, 3, :rejected)) == ""
}

test "each move of a new request is checked, and not just its first" {
  var before = building()
  patch_in(edit before, desk_port(1), switch_port(1))
  (last, words) = each(
    (join(3, 3), ""),
    (join(3, 4), "can be made"),
    (pull(3, 3), "can be made"),
    (join(2, 3), "no port twice"),
    (Move { action: :join, from: switch_port(3), to: desk_port(1) }, "no port twice"),
  )
  request = request_for(before, [pull(1, 1), join(2, 2), last])
  broken = broken_from(before, 0, state => state.requests.insert(2, request))
  expect broken.contains(words) and broken.is_empty() == words.is_empty()
}

test "a new request records what the ports of its last move hold" {
  var before = building()
  patch_in(edit before, desk_port(1), switch_port(1))
  var request = request_for(before, [join(2, 2), pull(1, 1)])
  request.moves.edit_value(moves => { moves[1].to_was = Socket {} })
  expect broken_from(before, 0, state => state.requests.insert(2, request)).contains("as they are")
}

test "a request isn't applied if only its last move's port has changed" {
  var before = building()
  number = ask_all(edit before, [join(1, 1), join(2, 2)])
  before.sockets.put(switch_port(2), Socket { changed_by: 9 })
  expect broken_from(before, lead_role, state => set_status(edit state, number, :applied))
    .contains("ports have changed")
}

test "a request can't be half made" {
  var before = building()
  number = ask_all(edit before, [join(1, 1), join(2, 2), join(3, 3)])
  expect broken_from(before, lead_role, state => desk.approve(edit state, number, stamp)) == ""

  left_out = each(1, 2, 3)
  expect broken_from(before, lead_role, state => {
    for n in 1..=3 {
      if n == left_out { continue }
      state.sockets.put(desk_port(n), Socket { far_end: switch_port(n), changed_by: number })
      state.sockets.put(switch_port(n), Socket { far_end: desk_port(n), changed_by: number })
    }

    set_status(edit state, number, :applied)
  }).contains("is carried out")
}

test "a request's ports can't be joined in other pairs" {
  var before = building()
  number = ask_all(edit before, [join(1, 1), join(2, 2)])
  expect broken_from(before, lead_role, state => {
    desk.approve(edit state, number, stamp)
    for n in [1, 2] {
      state.sockets.put(desk_port(n), Socket { far_end: switch_port(3 - n), changed_by: number })
      state.sockets.put(switch_port(n), Socket { far_end: desk_port(3 - n), changed_by: number })
    }
  }).contains(as_requested)
}

// An earlier rule would refuse such a change first, so this asks the check directly.
test "an approval can't cut off more ports than it lists, or fewer" {
  var before = building()
  for n in [1, 2] { patch_in(edit before, desk_port(n), switch_port(n)) }
  var after = copy before
  patch_in(edit after, desk_port(1), switch_port(2))
  expect cuts_off_just(before, after, [desk_port(2), switch_port(1)])
  expect not cuts_off_just(before, after, [desk_port(2)])
  expect not cuts_off_just(before, after, [
    desk_port(2),
    switch_port(1),
    each(desk_port(1), desk_port(3)),
  ])
}

// One end's record is missing here, so the list is wrong though the cables move as they should.
test "a request whose list leaves a port out isn't applied" {
  var before = building()
  patch_in(edit before, desk_port(1), switch_port(1))
  before.sockets.put(switch_port(1), Socket { changed_by: 1 })
  number = ask(edit before, :pull, desk_port(1), switch_port(1))
  expect broken_from(before, lead_role, state => desk.approve(edit state, number, stamp))
    .contains("just the ports that it lists")
}
