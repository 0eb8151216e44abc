// Ports, and the requests to move the cables between them.
import unicode

pub data Port { panel: Text, number: Int }
pub Port is Ordered

// What's plugged into a port. `changed_by` is the last request that was applied to it, if any.
pub data Socket { far_end: Port? = none, changed_by: Int? = none }

// A join first pulls any cable that's in either port, which is how a desk is moved. A pull names
// both ends of its cable, so that it can't be filed against one that has since taken its place.
pub type Action = join | pull
pub data Move { action: Action, from: Port, to: Port }

pub type Reason = Text
  where 1 <= unicode.trim(it).size and it.char_count() <= 2_000, "must be 1 to 2,000 characters"

pub type Ticket = Text
  where 1 <= unicode.trim(it).size and it.char_count() <= 80, "must be 1 to 80 characters"

// Who did something, by name, and when.
pub data Stamp { by: Text, at: Moment }

// A request is `outdated` if a lead approved it, but it was rejected because its ports had changed.
pub type Status = pending | applied | rejected | outdated | withdrawn

// `from_was` and `to_was` are what the move's ports held when it was filed. `decided` says who
// closed it, which is its filer if it was withdrawn.
pub data PatchRequest {
  move: Move,
  from_was: Socket,
  to_was: Socket,
  reason: Reason,
  ticket: Ticket,
  filed: Stamp,
  status: Status = :pending,
  decided: Stamp? = none,
}

pub fn PatchRequest.is_pending(self) -> Bool { @status is :pending }
