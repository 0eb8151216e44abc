import random
import server/saved_state
import ./grid { Grid }
import ./patch { Socket }
import ./repeats { Button, press }
import ./resizing
import ./state { lead_role }
import ./fixtures {
  ask, ask_all, building, change_by, desk_port, join, patch_in, stamp, switch_port,
}

test "a request claims both of its ports, and moves no cable" {
  var state = building()
  expect ask(edit state, :join, desk_port(1), switch_port(1)) == 1
  expect ask(edit state, :join, desk_port(2), switch_port(1)) fails :claimed(_, 1)
  expect ask(edit state, :join, switch_port(1), desk_port(2)) fails :claimed(_, 1)
  expect ask(edit state, :join, desk_port(1), switch_port(2)) fails :claimed(_, 1)
  expect ask(edit state, :join, desk_port(2), switch_port(2)) == 2
  expect state.sockets.size() == 0
}

test "a request has to name two different ports that exist" {
  var state = building()
  missing = each(desk_port(0), desk_port(4), desk_port(-1), Port { panel: "other", number: 1 })
  expect ask(edit state, :join, missing, switch_port(1)) fails :no_such_port(_)
  expect ask(edit state, :join, switch_port(1), missing) fails :no_such_port(_)
  expect ask(edit state, :join, desk_port(1), desk_port(1)) fails :same_port
  expect ask(edit state, :pull, desk_port(1), switch_port(1)) fails :no_such_cable
  expect state.requests.size() == 0
}

test "a join replaces the cables in both of its ports" {
  var state = building()
  for n in [1, 2] { patch_in(edit state, desk_port(n), switch_port(n)) }
  expect ask(edit state, :join, switch_port(1), desk_port(1)) fails :already_joined

  patch_in(edit state, desk_port(1), switch_port(2))
  expect state.socket(desk_port(1)).far_end == switch_port(2)
  expect state.socket(switch_port(2)).far_end == desk_port(1)
  expect state.socket(switch_port(1)).far_end is none and state.socket(desk_port(2)).far_end is none
}

test "one request swaps two desks' switch ports" {
  var state = building()
  for n in [1, 2] { patch_in(edit state, desk_port(n), switch_port(n)) }
  swap = ask_all(edit state, [join(1, 2), join(2, 1)])
  expect [1, 2].all(
    n => state.claim_on(desk_port(n)) == swap and state.claim_on(switch_port(n)) == swap
  )

  approve(edit state, swap, stamp)
  for n in [1, 2] {
    expect state.socket(desk_port(n)) == Socket { far_end: switch_port(3 - n), changed_by: swap }
    expect state.socket(switch_port(n)) == Socket { far_end: desk_port(3 - n), changed_by: swap }
  }
}

test "one faulty move keeps the whole request from being filed" {
  var state = building()
  expect ask_all(edit state, [join(1, 1), join(2, 1)]) fails :named_twice(_)
  expect ask_all(edit state, [join(1, 1), join(2, 4)]) fails :no_such_port(_)
  expect state.requests.size() == 0
}

test "an approval waits its turn, and a rejection doesn't" {
  var state = building()
  for n in 1..=3 { _ = ask(edit state, :join, desk_port(n), switch_port(n)) }
  expect approve(edit state, 3, stamp) fails :out_of_turn(1)
  reject(edit state, 2, stamp)
  approve(edit state, 1, stamp)
  approve(edit state, 3, stamp)
  expect approve(edit state, 2, stamp) fails :already_decided
  expect reject(edit state, 3, stamp) fails :already_decided
  expect approve(edit state, 4, stamp) fails :no_such_request
}

test "approving a request whose port has changed rejects it" {
  var state = building()
  patch_in(edit state, desk_port(1), switch_port(1))
  move_desk = ask(edit state, :join, desk_port(1), switch_port(2))
  take_old_port = ask(edit state, :join, desk_port(2), switch_port(1))
  approve(edit state, move_desk, stamp)
  approve(edit state, take_old_port, stamp)
  expect state.requests.get(take_old_port)?.status == :outdated
  expect state.socket(desk_port(2)).far_end is none and state.claim_on(desk_port(2)) is none
}

test "its filer withdraws a request from anywhere in the queue, and that frees its ports" {
  var state = building()
  for n in 1..=3 { _ = ask(edit state, :join, desk_port(n), switch_port(n)) }
  expect withdraw(edit state, 2, Stamp { ..stamp, by: "bo" }) fails :not_the_filer
  withdraw(edit state, 2, stamp)
  expect approve(edit state, 2, stamp) fails :withdrawn
  expect reject(edit state, 2, stamp) fails :withdrawn
  expect ask(edit state, :join, desk_port(2), switch_port(2)) == 4

  approve(edit state, 1, stamp)
  expect withdraw(edit state, 1, stamp) fails :already_decided
  expect withdraw(edit state, 5, stamp) fails :no_such_request
}

// A plain version of the desk, written from SPEC.md and NOTES.md. Its ports are 0 to 5, and it
// marks a request as spoiled at the moment that one of its ports is touched. `missing` has the
// ports that a correction has removed.
type Slot = Int where 0 <= it <= 5
type Person = ann | bo
type Wish { is_join: Bool, a: Slot, b: Slot }
type Waiting { number: Int, by: Person, wishes: List<Wish>, is_spoiled: Bool = false }
type Closed { number: Int, by: Person, button: Button, status: Status }

const slots: List<Slot> = [0, 1, 2, 3, 4, 5]

type Model {
  cables: List<(Slot, Slot)> = [],
  queue: List<Waiting> = [],
  closed: List<Closed> = [],
  count: Int = 0,
  missing: List<Slot> = [],
}

fn slots_of(wishes: [Wish]) -> List<Slot> { wishes.flat_map(it => [it.a, it.b]) }

fn Model.far_end(self, slot: Slot) -> Slot? {
  for (a, b) in @cables {
    if a == slot { return b }
    if b == slot { return a }
  }

  none
}

fn Model.claim_on(self, slot: Slot) -> Int? {
  @queue.first_where(it => slots_of(it.wishes).has(slot))?.number
}

fn Model.file(edit self, by: Person, wishes: [Wish]) -> Int? {
  for other in @queue {
    if other.by == by and other.wishes == wishes { return other.number }
  }

  named = slots_of(wishes)
  if named.any(it => @missing.has(it)) { return none }
  if Set.of(named).size < named.size or named.any(it => @claim_on(it) is not none) { return none }
  if wishes.any(it => it.is_join == (@far_end(it.a) == some(it.b))) { return none }
  @count += 1
  @queue.push(Waiting { number: @count, by, wishes })
  @count
}

// Returns false if it's refused.
fn Model.press(edit self, by: Person, button: Button, number: Int) -> Bool {
  place = @queue.find_where(it => it.number == number)
    else return @closed.any(it => (it.number, it.by, it.button) == (number, by, button))

  status: Status = match button {
    :approve if @queue[place].is_spoiled => :outdated
    :approve if place > 0 => return false
    :approve => :applied
    :reject => :rejected
    :withdraw if @queue[place].by != by => return false
    :withdraw => :withdrawn
  }

  request = @queue.remove(place)
  if status is :applied { @apply(request) }
  @closed.insert(0, Closed { number, by, button, status })
  true
}

fn Model.apply(edit self, request: Waiting) {
  touched = slots_of(request.wishes).flat_map(it => [it, @far_end(it) else it])
  @cables.retain(cable => not touched.has(cable.0))
  for wish in request.wishes {
    if wish.is_join { @cables.push((wish.a, wish.b)) }
  }

  for edit other in @queue {
    if slots_of(other.wishes).any(it => touched.has(it)) { other.is_spoiled = true }
  }
}

// Returns false if it's refused.
fn Model.resize(edit self, panel: [Slot], ports: Int) -> Bool {
  lost = panel[min(ports, panel.size)..]
  if lost.any(it => @far_end(it) is not none or @claim_on(it) is not none) { return false }
  @missing.retain(it => not panel.has(it))
  @missing.extend(lost)
  true
}

fn port_of(slot: Slot) -> Port {
  if slot < 3 { desk_port(slot + 1) } else { switch_port(slot - 2) }
}

// A place is in the queue, or among the last requests to be closed. `pull_from` names a cable
// that's there, and `rewire` pairs off unclaimed ports, so that most steps do something.
type Place = Int where 0 <= it <= 2
type Rows = Int where 1 <= it <= 2
type Columns = Int where 1 <= it <= 3

type Step =
  | join(Slot, Slot)
  | pull(Slot, Slot)
  | pull_from(Slot)
  | list(Wish, Wish, Wish?)
  | rewire(seed: u8, most: Place)
  | resend(Place)
  | resend_reversed(Place)
  | press_pending(Button, Place)
  | press_closed(Button, Place)
  | resize(is_switch: Bool, rows: Rows, columns: Columns)

fn stamp_of(person: Person) -> Stamp { Stamp { ..stamp, by: person.name } }

fn file_in_both(edit state: State, edit model: Model, by: Person, wishes: [Wish]) {
  moves = wishes.map(wish => {
    action: patch.Action = if wish.is_join { :join } else { :pull }
    Move { action, from: port_of(wish.a), to: port_of(wish.b) }
  })

  number = some(ask_all(edit state, moves, stamp_of(by))) catch _ { none }
  expect number == model.file(by, wishes)
}

// Pulls each pair that's joined, and joins each that isn't.
fn Model.rewiring(self, seed: u8) -> List<Wish> {
  var unclaimed = slots.filter(it => @claim_on(it) is none), rng = random.new(seed)
  rng.shuffle(edit unclaimed)
  unclaimed.chunks(2).map(pair => {
    Wish { is_join: @far_end(pair[0]) != some(pair[1]), a: pair[0], b: pair[1] }
  })
}

fn press_in_both(edit state: State, edit model: Model, by: Person, button: Button, number: Int) {
  before = copy model
  expect press(edit state, button, number, stamp_of(by)) == model.press(by, button, number)

  if model.cables != before.cables {
    cut_off = slots.filter(it => before.far_end(it) is not none and model.far_end(it) is none)
    expect state.requests.get(number)?.left_with_no_cable().sorted()
      == cut_off.map(it => port_of(it))
  }
}

test "the desk agrees with a plain version" (steps: List<(Person, Step)>) {
  var state = building(), model = Model {}
  for slot in [0, 1] {
    file_in_both(edit state, edit model, :ann, [Wish { is_join: true, a: slot, b: slot + 3 }])
    press_in_both(edit state, edit model, :ann, :approve, slot + 1)
  }

  for (by, step) in steps {
    before = copy state
    match step {
      :join(a, b) => file_in_both(edit state, edit model, by, [Wish { is_join: true, a, b }])
      :pull(a, b) => file_in_both(edit state, edit model, by, [Wish { is_join: false, a, b }])
      :pull_from(a) => {
        b = model.far_end(a) else continue
        file_in_both(edit state, edit model, by, [Wish { is_join: false, a, b }])
      }
      :list(first, second, third) => {
        var wishes: List<Wish> = [first, second]
        if third is some(last) { wishes.push(last) }
        file_in_both(edit state, edit model, by, wishes)
      }
      :rewire(seed, most) => {
        wishes = model.rewiring(seed)
        if wishes.is_empty() { continue }
        file_in_both(edit state, edit model, by, wishes.first_items(most + 1))
      }
      :resend(place) => {
        waiting = model.queue.get(place) else continue
        file_in_both(edit state, edit model, by, waiting.wishes)
      }
      :resend_reversed(place) => {
        waiting = model.queue.get(place) else continue
        file_in_both(edit state, edit model, by, waiting.wishes.reversed())
      }
      :press_pending(button, place) => press_in_both(
        edit state,
        edit model,
        by,
        button,
        model.queue.get(place)?.number else continue,
      )
      :press_closed(button, place) => press_in_both(
        edit state,
        edit model,
        by,
        button,
        model.closed.get(place)?.number else continue,
      )
      :resize(is_switch, rows, columns) => {
        (id, panel) = if is_switch { ("switch", slots[3..]) } else { ("desks", slots[..3]) }
        var worked = true
        resizing.resize(edit state, id, Grid { rows, columns }) catch _ { worked = false }
        expect worked == model.resize(panel, rows * columns)
      }
    }

    // The store's guards accept every change that the desk makes.
    var tx = change_by(by.name, lead_role)
    saved_state.run_rules(before, state, edit tx)
    expect tx.broken_rule is none

    expect state.requests.size() == model.count
    for closed in model.closed {
      request = state.requests.get(closed.number) else panic("a request is never removed")
      expect request.status == closed.status and request.decided == stamp_of(closed.by)
    }

    expect state.first_pending() == model.queue.first()?.number
    for slot in 0..=5 {
      expect state.has_port(port_of(slot)) == not model.missing.has(slot)
      expect state.socket(port_of(slot)).far_end == model.far_end(slot).map(it => port_of(it))
      expect state.claim_on(port_of(slot)) == model.claim_on(slot)
    }
  }
}
