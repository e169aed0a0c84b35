// How an episode can end.

// The evidence that's missing when an outcome is unknown.
pub table Gap     | text: Str {
  no_transfer     | "no transfer, reject or cancel was logged"
  no_completion   | "the phone was told to move, and no completion was logged"
  no_source       | "nothing says which cell the phone came from"
  log_ends        | "the target's log ends too soon to rule out a drop"
  unclear_return  | "a handover back was soon begun, and nothing says whether this phone went"
  unclear_onward  | "the next handover had been prepared, and nothing says whether it had begun"
  no_reconnection | "the link failed, and no reconnection is known to be this phone's"
  no_failure      | "a phone reconnected, and no failure was logged"
  late_failure    | "the failure was logged too late to say when the phone dropped"
  no_history      | "nothing says how long the phone had been in the cell"
  no_connection   | "the connection that the phone had lost wasn't logged"
  unclear_number  | "the number that the phone gave can't be tied to one connection"
  already_left    | "a drop was logged after the phone had reached another cell"
}

pub type Outcome =
  | succeeded
  | ping_pong  // It succeeded, and the phone was soon handed back.
  | too_early
  | too_late
  | wrong_cell
  | same_cell  // The phone dropped and reconnected where it was, which no threshold explains.
  | rejected
  | canceled
  | interrupted  // It was overtaken by a drop that's counted in another episode.
  | unknown(Gap)

// Outcomes as they're counted, where all gaps count as one kind.
pub table Kind | title: Str {
  succeeded    | "succeeded"
  ping_pong    | "ping-pong"
  too_early    | "too early"
  too_late     | "too late"
  wrong_cell   | "wrong cell"
  same_cell    | "same-cell drop"
  rejected     | "rejected"
  canceled     | "canceled"
  interrupted  | "interrupted"
  unknown      | "unknown"
}

pub fn Outcome.kind(self) -> Kind {
  match self {
    :succeeded => :succeeded
    :ping_pong => :ping_pong
    :too_early => :too_early
    :too_late => :too_late
    :wrong_cell => :wrong_cell
    :same_cell => :same_cell
    :rejected => :rejected
    :canceled => :canceled
    :interrupted => :interrupted
    :unknown(_) => :unknown
  }
}
