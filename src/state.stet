// The stored data.
import unicode
import server/saved_state { Tx }
import server/store
import ./grid { Grid }
import ./guards
import ./looks
import ./patch { PatchRequest, Port, Socket }
import ./soundness {
  applies_fairly, carries_out_requests, claims, cuts_off_as_listed, has_status, hides_no_change,
  is_first, is_named, is_sound, keeps_filing_order, keeps_panels, keeps_requests_as_filed,
  moves_only_by_request, outdates_fairly, pulls_no_cable_unawares, resizes_harmlessly,
  withdraws_harmlessly,
}

// A technician's role is 0.
pub const lead_role = 1

pub type Name = Text
  where 1 <= unicode.trim(it).size and it.char_count() <= 80, "must be 1 to 80 characters"

pub type NewName = Name where looks.shows_something(it), "can't be blank"

pub data Closet { name: Name }
pub data ClosetIndexes { name: store.Index<Text> }

pub ClosetIndexes is store.Indexes<Text, Closet> {
  fn add_keys(edit self, _id: Text, closet: Closet) {
    @name.add_unique(unicode.name_key(closet.name))
  }
}

pub data Panel { closet: Text, name: Name, grid: Grid }
pub data PanelIndexes { closet_and_name: store.Index<(Text, Text)> }

pub PanelIndexes is store.Indexes<Text, Panel> {
  fn add_keys(edit self, _id: Text, panel: Panel) {
    @closet_and_name.add_unique((panel.closet, unicode.name_key(panel.name)))
  }
}

// The store refuses a change that would give a `claimed` key to two requests.
pub data RequestIndexes { status: store.Index<Text>, claimed: store.Index<Port> }

pub RequestIndexes is store.Indexes<Int, PatchRequest> {
  fn add_keys(edit self, _number: Int, request: PatchRequest) {
    claim every name: Text {
      @status.has(name) == ((old @status).has(name) or name == request.status.name)
    }

    claim every port: Port {
      @claimed.has(port)
        == ((old @claimed).has(port) or (request.is_pending() and is_named(request.moves, port)))
    }

    @status.add(request.status.name)
    if request.is_pending() {
      for at, recorded in request.moves {
        invariant every port: Port {
          @claimed.has(port) == ((old @claimed).has(port) or is_named(request.moves[..at], port))
        }

        @claimed.add_unique(recorded.move.from)
        @claimed.add_unique(recorded.move.to)
      }
    }
  }
}

// A cable is recorded at both of its ends, in `sockets`. A port that has never been cabled has no
// row there. Requests are numbered from 1 in filing order, and are never removed. `resizes` counts
// the changes to panels' sizes, so that open grids can be told of each.
pub data State {
  closets: store.Table<Text, Closet, store.InMemory, ClosetIndexes> = store.Table(),
  panels: store.Table<Text, Panel, store.InMemory, PanelIndexes> = store.Table(),
  sockets: store.Table<Port, Socket> = store.Table(),
  requests: store.Table<Int, PatchRequest, store.InMemory, RequestIndexes> = store.Table(),
  resizes: Int = 0,
}

pub State is store.Tables

pub fn State.closet_of(self, panel: Panel) -> Closet {
  @closets.get(panel.closet) else panic("a panel's closet is never removed")
}

pub fn State.panel_of(self, port: Port) -> Panel {
  @panels.get(port.panel) else panic("a port's panel is never removed")
}

// Returns a closet's panels and their ids, in order of name.
pub fn State.panels_in(self, closet_id: Str) -> List<(Text, Panel)> {
  @panels.all_by(it => it.closet_and_name).under(closet_id).to_list()
}

pub fn State.has_port(self, port: Port) -> Bool {
  @panels.get(port.panel) is some(panel) and panel.grid.has_port(port.number)
}

pub fn State.socket(self, port: Port) -> Socket { @sockets.get(port) else Socket {} }

// Returns the number of the pending request that claims this port.
pub fn State.claim_on(self, port: Port) -> Int? {
  claim if result is some(number) { claims(self, number, port) }
  claim if result is none {
    every number: Int { not claims(self, number, port) }
  }

  (number, _) = try @requests.find(it => it.claimed, port)
  number
}

// Returns the number of the request at the front of the queue.
pub fn State.first_pending(self) -> Int? {
  claim if result is some(first) { has_status(self, first, :pending) and is_first(self, first) }
  claim if result is none {
    every number: Int { not has_status(self, number, :pending) }
  }

  @requests.all_with_key(it => it.status, "pending").limit(1).keys().first()
}

pub fn State.ports_changed_since(self, request: PatchRequest) -> Bool {
  request.moves.any(it => @socket(it.move.from) != it.from_was or @socket(it.move.to) != it.to_was)
}

pub const database = saved_state.Database<State>.new()

pub State is saved_state.Stored {
  keeps_members = true

  fn rules(before: State, after: State, edit tx: Tx) {
    // A new table won't compile until it's listed here.
    State { closets: _, panels: _, sockets: _, requests: _, resizes: _ } = after

    guards.check_closets(before, after, edit tx)
    guards.check_panels(before, after, edit tx)
    guards.check_who_closes(before, after, edit tx)
    guards.check_new_requests(before, after, edit tx)
    guards.check_approvals(before, after, edit tx)
    guards.check_cabling(before, after, edit tx)
    guards.check_applied_requests(before, after, edit tx)

    // Only tests skip the proof, to break a rule on purpose.
    if not tx.skips_proof {
      proved require if is_sound(before) { is_sound(after) }
      proved require if is_sound(before) { applies_fairly(before, after) }
      proved require if is_sound(before) { keeps_filing_order(before, after) }
      proved require if is_sound(before) { carries_out_requests(before, after) }
      proved require if is_sound(before) { moves_only_by_request(before, after) }
      proved require if is_sound(before) { pulls_no_cable_unawares(before, after) }
      proved require if is_sound(before) { cuts_off_as_listed(before, after) }
      proved require if is_sound(before) { outdates_fairly(before, after) }
      proved require if is_sound(before) { keeps_requests_as_filed(before, after) }
      proved require if is_sound(before) { hides_no_change(before, after) }
      proved require if is_sound(before) { withdraws_harmlessly(before, after) }
      proved require if is_sound(before) { resizes_harmlessly(before, after) }
      proved require keeps_panels(before, after)
    }
  }
}
