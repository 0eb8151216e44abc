// What the two forms that file a request share: its ticket and reason, and the words for a refused
// move. One form is on a port's page, in filing.stet, and the other is in list_filing.stet.
import markup
import ./desk { CannotFile }
import ./looks
import ./patch { Move, Reason, Ticket, max_reason_chars, max_ticket_chars }
import ./state { State }
import ./wording { port_name }

pub fn text_fields(ticket: Str, reason: Str) -> Html {
  """
    <label>Ticket <input name="ticket" maxlength="{max_ticket_chars}" value="{ticket}" required></label>
    <label>Reason <input name="reason" maxlength="{max_reason_chars}" size="40" value="{reason}" required></label>
    """
}

// A form's ticket and reason, each of which is none if it isn't allowed.
pub data Texts { ticket: Ticket?, reason: Reason? }

pub fn check_texts(ticket: Str, reason: Str) -> Texts {
  Texts { ticket: NewTicket.of(ticket), reason: NewReason.of(reason) }
}

type NewTicket = Ticket where looks.shows_something(it)
type NewReason = Reason where looks.shows_something(it)

// Returns a sentence for each one that isn't allowed.
pub fn Texts.faults(self) -> List<Html> {
  var faults = List<Html>()
  if @ticket is none { faults.push(rule_for("ticket", max_ticket_chars)) }
  if @reason is none { faults.push(rule_for("reason", max_reason_chars)) }
  faults
}

fn rule_for(field: Str, max_chars: Int) -> Html {
  "The {field} has to have 1 to {max_chars.with_commas()} characters, and can't be blank."
}

// A list may have many moves and panels, so this names the ones that are at fault.
pub fn explain_in_list(state: State, move: Move, refusal: CannotFile) -> Text {
  (from, to) = (port_name(state, move.from), port_name(state, move.to))
  match refusal {
    :no_such_port(port) => "{state.panel_of(port).name} has no port {port.number}."
    :same_port => "A cable joins two different ports."
    :named_twice(port) => "{port_name(state, port)} is named twice."
    :claimed(port, by) => "{port_name(state, port)} is claimed by request {by}."
    :already_joined => "{from} and {to} are already joined."
    :no_such_cable => "No cable joins {from} and {to}."
  }
}

// A port's page has just one move, so it needn't name its ports. Nor can it name a missing port's
// panel, since its form sends an id that may be no panel's.
pub fn explain_on_port_page(state: State, move: Move, refusal: CannotFile) -> Text {
  match refusal {
    :no_such_port(port) => "That panel has no port {port.number}."
    :already_joined => "Those ports are already joined."
    :no_such_cable => "No cable joins those ports now."
    :same_port | :named_twice(_) | :claimed(_, _) => explain_in_list(state, move, refusal)
  }
}
