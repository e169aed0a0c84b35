// What the cells log.

pub type Cell = Text

// A temporary number in one cell. Over time, many connections have the same address.
pub data Address { cell: Cell, number: Int }

pub fn Address.label(self) -> Text { "{@cell}/{@number}" }

pub type Event =
  | connect                       // A new connection got this number.
  | prepare(target: Cell)         // The source asked a target to take the phone.
  | admit(source: Address)        // The target set this number aside for the phone.
  | reject(target: Cell)          // The source was told that the target won't take the phone.
  | cancel(target: Cell)          // The source called the handover off.
  | transfer(target: Address)     // The source told the phone to move.
  | complete                      // The phone arrived in the target.
  | failure                       // The cell lost the radio link.
  | reconnect(previous: Address)  // A phone that had lost its link got this number.
  | release                       // The number is free to be used again.

// Where a message was read. `file` is a position in the list of logs.
pub data Origin { file: Int, line: Int }

pub fn Origin.label(self, file_names: [Text]) -> Text { "{file_names[@file]}:{@line}" }

pub data Message { at: Moment, address: Address, event: Event, origin: Origin }

// Whether it's a cell's prepare or transfer to itself.
pub fn Message.offers_new_number(self) -> Bool {
  match @event {
    :prepare(target) => target == @address.cell
    :transfer(target) => target.cell == @address.cell
    else => false
  }
}

// Whether the cell gives out the number with this event.
pub fn Event.is_opening(self) -> Bool { self is :connect | :admit(_) | :reconnect(_) }

// Whether the cell is serving the phone when it logs this. It may log the others before the phone
// has come, or after it has gone.
pub fn Event.shows_phone(self) -> Bool {
  match self {
    :connect | :reconnect(_) | :complete | :prepare(_) | :transfer(_) => true
    :admit(_) | :reject(_) | :cancel(_) | :failure | :release => false
  }
}
