// Reconnections that couldn't be linked, indexed by the number that each phone gave.
import ./legs { LegId }
import ./messages { Address }
import ./outcomes { Gap }

// `leg` is the one that the reconnection opened.
pub data Stray { leg: LegId, previous: Address, at: Moment, gap: Gap }

pub type Strays {
  pub readonly all: List<Stray>,
  by_previous: Map<Address, List<Stray>>,  // Each list is from the earliest.
}

pub fn Strays.new(take all: List<Stray>) -> Strays {
  by_previous = all.sorted_by(stray => stray.at).group_by(stray => stray.previous)
  Strays { all, by_previous }
}

// Whether a phone gave this number at some time from `from` to `until`.
pub fn Strays.any_names(self, address: Address, from: Moment, until: Moment) -> Bool {
  naming = @by_previous.get(address) else return false
  naming.get(naming.partition_point(stray => stray.at < from)) is some(next) and next.at <= until
}
