// How the pages name ports and requests.
import markup
import time
import ./patch { Move, PatchRequest, Port, Stamp, Status }
import ./state { State }

pub fn port_name(state: State, port: Port) -> Text {
  panel = state.panel_of(port)
  "{state.closet_of(panel).name} / {panel.name} / port {port.number}"
}

// A request's record may name a port that its panel has since lost, and which has no page.
pub fn port_link(state: State, port: Port) -> Html {
  if not state.has_port(port) { return "{port_name(state, port)}" }
  "<a href='/panels/{port.panel}/ports/{port.number}'>{port_name(state, port)}</a>"
}

pub fn request_link(number: Int) -> Html { "<a href='/requests/{number}'>request {number}</a>" }

pub fn move_summary(state: State, move: Move) -> Text {
  (from, to) = (port_name(state, move.from), port_name(state, move.to))
  match move.action {
    :join => "Join {from} to {to}"
    :pull => "Pull the cable between {from} and {to}"
  }
}

pub fn request_summary(state: State, request: PatchRequest) -> Text {
  count = request.moves.size
  if count == 1 { move_summary(state, request.moves[0].move) } else { "{count} moves" }
}

pub table status_label(status: Status) -> Str {
  :pending   => "Pending"
  :applied   => "Approved and applied"
  :rejected  => "Rejected"
  :outdated  => "Rejected, because its ports changed after it was filed"
  :withdrawn => "Withdrawn"
}

pub fn by_and_when(stamp: Stamp) -> Text {
  date_and_minute = time.format(stamp.at).first_bytes(16).replace("T", " ")
  "{stamp.by}, {date_and_minute} UTC"
}
