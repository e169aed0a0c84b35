// Reconnections that couldn't be linked, indexed by the number that each phone gave.
import ./legs { LegId }
import ./messages { Address, Cell, Message }
import ./outcomes { Gap }
import ./windows { Windows }

// `leg` is the one that the reconnection opened, in `cell`.
pub data Stray { leg: LegId, cell: Cell, previous: Address, at: Moment, gap: Gap }

pub type Strays { pub readonly all: List<Stray>, by_previous: Map<Address, List<Stray>> }
  claim every stray in @all {
    @by_previous.get(stray.previous) is some(naming) and naming.has(stray)
  }
  claim every address, naming in @by_previous {
    every stray in naming { stray.previous == address and @all.has(stray) }
  }
  claim every _, naming in @by_previous { is_in_order(naming) }

spec fn is_in_order(strays: [Stray]) -> Bool {
  every j in 0..strays.size {
    every i in 0..j { strays[i].at <= strays[j].at }
  }
}

pub fn Strays.new(take all: List<Stray>) -> Strays {
  claim result.all == old all

  ordered = all.sorted_by(stray => stray.at)
  var by_previous = Map<Address, List<Stray>>()
  for index, stray in ordered {
    invariant every done in ordered[..index] {
      by_previous.get(done.previous) is some(naming) and naming.has(done)
    }

    invariant every address, naming in by_previous {
      is_in_order(naming)
        and every done in naming { done.previous == address and ordered[..index].has(done) }
    }

    by_previous.get_or_insert(stray.previous, []).push(stray)
  }

  Strays { all, by_previous }
}

fn Stray.may_follow(self, line: Message, windows: Windows) -> Bool {
  @at >= line.at - windows.slack(@cell, line.address.cell)
}

// Whether a phone may have given this number after the line `from`, and by `until`.
pub fn Strays.any_names(
  self,
  address: Address,
  from: Message,
  until: Moment,
  windows: Windows,
) -> Bool {
  claim result == any stray in @all {
    stray.previous == address and stray.may_follow(from, windows) and stray.at <= until
  }

  naming = @by_previous.get(address) else return false
  start = naming.partition_point(stray => stray.at < from.at - windows.skew)
  next = naming[start..].first_where(stray => stray.may_follow(from, windows)) else return false
  next.at <= until
}
