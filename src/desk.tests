import server/saved_state
import ./state { lead_role }
import ./fixtures { ask, building, desk_port, patch_in, stamp, switch_port }

test "a request claims both of its ports, and moves no cable" {
  var state = building()
  expect ask(edit state, :join, desk_port(1), switch_port(1)) == 1
  expect ask(edit state, :join, desk_port(2), switch_port(1)) fails :claimed(_, 1)
  expect ask(edit state, :join, switch_port(1), desk_port(2)) fails :claimed(_, 1)
  expect ask(edit state, :join, desk_port(1), switch_port(2)) fails :claimed(_, 1)
  expect ask(edit state, :join, desk_port(2), switch_port(2)) == 2
  expect state.sockets.size() == 0
}

test "a request has to name two different ports that exist" {
  var state = building()
  missing = each(desk_port(0), desk_port(4), desk_port(-1), Port { panel: "other", number: 1 })
  expect ask(edit state, :join, missing, switch_port(1)) fails :no_such_port(_)
  expect ask(edit state, :join, switch_port(1), missing) fails :no_such_port(_)
  expect ask(edit state, :join, desk_port(1), desk_port(1)) fails :same_port
  expect ask(edit state, :pull, desk_port(1), switch_port(1)) fails :no_such_cable
  expect state.requests.size() == 0
}

test "a join replaces the cables in both of its ports" {
  var state = building()
  for n in [1, 2] { patch_in(edit state, desk_port(n), switch_port(n)) }
  expect ask(edit state, :join, switch_port(1), desk_port(1)) fails :already_joined

  patch_in(edit state, desk_port(1), switch_port(2))
  expect state.socket(desk_port(1)).far_end == switch_port(2)
  expect state.socket(switch_port(2)).far_end == desk_port(1)
  expect state.socket(switch_port(1)).far_end is none and state.socket(desk_port(2)).far_end is none
}

test "an approval waits its turn, and a rejection doesn't" {
  var state = building()
  for n in 1..=3 { _ = ask(edit state, :join, desk_port(n), switch_port(n)) }
  expect approve(edit state, 3, stamp) fails :out_of_turn(1)
  reject(edit state, 2, stamp)
  approve(edit state, 1, stamp)
  approve(edit state, 3, stamp)
  expect approve(edit state, 2, stamp) fails :already_decided
  expect reject(edit state, 3, stamp) fails :already_decided
  expect approve(edit state, 4, stamp) fails :no_such_request
}

test "approving a request whose port has changed rejects it" {
  var state = building()
  patch_in(edit state, desk_port(1), switch_port(1))
  move_desk = ask(edit state, :join, desk_port(1), switch_port(2))
  take_old_port = ask(edit state, :join, desk_port(2), switch_port(1))
  approve(edit state, move_desk, stamp)
  approve(edit state, take_old_port, stamp)
  expect state.requests.get(take_old_port)?.status == :outdated
  expect state.socket(desk_port(2)).far_end is none and state.claim_on(desk_port(2)) is none
}

// A plain version of the desk, written from SPEC.md. Its ports are 0 to 5, and it marks a request
// as spoiled at the moment that one of its ports is touched.
type Slot = Int where 0 <= it <= 5
type Waiting { number: Int, is_join: Bool, a: Slot, b: Slot, is_spoiled: Bool = false }
type Model { cables: List<(Slot, Slot)> = [], queue: List<Waiting> = [], filed: Int = 0 }

fn Model.far_end(self, slot: Slot) -> Slot? {
  for (a, b) in @cables {
    if a == slot { return b }
    if b == slot { return a }
  }

  none
}

fn Model.claim_on(self, slot: Slot) -> Int? {
  @queue.first_where(it => it.a == slot or it.b == slot)?.number
}

fn Model.file(edit self, is_join: Bool, a: Slot, b: Slot) -> Int? {
  if a == b or @claim_on(a) is not none or @claim_on(b) is not none { return none }
  if is_join == (@far_end(a) == some(b)) { return none }
  @filed += 1
  @queue.push(Waiting { number: @filed, is_join, a, b })
  @filed
}

fn Model.approve(edit self, place: Int) -> Status {
  if @queue[place].is_spoiled {
    _ = @queue.remove(place)
    return :outdated
  }

  if place > 0 { return :pending }

  Waiting { is_join, a, b, .. } = @queue.remove(0)
  touched = [a, b, @far_end(a) else a, @far_end(b) else b]
  @cables.retain(cable => not touched.has(cable.0))
  if is_join { @cables.push((a, b)) }
  for edit other in @queue {
    if touched.has(other.a) or touched.has(other.b) { other.is_spoiled = true }
  }

  :applied
}

fn port_of(slot: Slot) -> Port {
  if slot < 3 { desk_port(slot + 1) } else { switch_port(slot - 2) }
}

// Decisions name a place in the queue, and `pull_from` a cable that's there, so that most steps
// do something.
type Place = Int where 0 <= it <= 2
type Step = join(Slot, Slot) | pull(Slot, Slot) | pull_from(Slot) | approve(Place) | reject(Place)

fn file_in_both(edit state: State, edit model: Model, is_join: Bool, a: Slot, b: Slot) {
  action: patch.Action = if is_join { :join } else { :pull }
  number = some(ask(edit state, action, port_of(a), port_of(b))) catch _ { none }
  expect number == model.file(is_join, a, b)
}

test "the desk agrees with a plain version" (steps: List<Step>) {
  var state = building(), model = Model {}
  for slot in [0, 1] {
    file_in_both(edit state, edit model, true, slot, slot + 3)
    approve(edit state, slot + 1, stamp)
    _ = model.approve(0)
  }

  for step in steps {
    before = copy state
    match step {
      :join(a, b) => file_in_both(edit state, edit model, true, a, b)
      :pull(a, b) => file_in_both(edit state, edit model, false, a, b)
      :pull_from(a) =>
        file_in_both(edit state, edit model, false, a, model.far_end(a) else continue)
      :approve(place) => {
        number = model.queue.get(place)?.number else continue
        approve(edit state, number, stamp) catch :out_of_turn(_) {}
        expect state.requests.get(number)?.status == model.approve(place)
      }
      :reject(place) => if place < model.queue.size {
        reject(edit state, model.queue.remove(place).number, stamp)
      }
    }

    // The store's guards accept every change that the desk makes.
    var tx = saved_state.fake_tx("lee", Moment.epoch(), lead_role)
    saved_state.run_rules(before, state, edit tx)
    expect tx.broken_rule is none

    expect state.first_pending() == model.queue.first()?.number
    for slot in 0..=5 {
      expect state.socket(port_of(slot)).far_end == model.far_end(slot).map(it => port_of(it))
      expect state.claim_on(port_of(slot)) == model.claim_on(slot)
    }
  }
}
