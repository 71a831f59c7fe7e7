// The stages of a crossing, and the order that they come in.

// While it's `ready`, the booked load is aboard and extras can be waved on. At `last_call`, Charon
// has given the order to cast off, and some of them have yet to board.
pub type Phase = boarding | ready | last_call | sailing | landing | swamped | returning | dawn

pub table leads_to(from: Phase, to: Phase) -> Bool {
  :boarding            | :ready                 => true
  :ready               | :last_call or :sailing => true
  :last_call           | :sailing               => true
  :sailing             | :landing or :swamped   => true
  :landing or :swamped | :returning             => true
  :returning           | :boarding or :dawn     => true
  _                    | _                      => false
}

// The code and its claims both use these two, so each has a claim that a slip here would break.

// The booking has closed, and the ferry has yet to leave.
pub fn Phase.is_at_jetty(self) -> Bool {
  claim result == (self is :ready | :last_call)

  self == :ready or self == :last_call
}

// There's a plan from when the booking closes until the crossing ends.
pub fn Phase.has_plan(self) -> Bool {
  claim result == (self is :ready | :last_call | :sailing)

  @is_at_jetty() or self == :sailing
}
