// The terms in which the coordinator's claims say what each call does. None of this is ever run.

part of coordinator

pub spec fn Coordinator.low(self) -> Int { @busy.ledger.low }
pub spec fn Coordinator.high(self) -> Int { @busy.ledger.high }

// What a lane was last offered. The allowance is nothing once it has been settled.
pub spec fn Coordinator.ticket(self, lane: Int) -> Int { @seats.get(lane)?.ticket else 0 }
pub spec fn Coordinator.up(self, lane: Int) -> Int { @seats.get(lane)?.allowance.up else 0 }
pub spec fn Coordinator.down(self, lane: Int) -> Int { @seats.get(lane)?.allowance.down else 0 }
pub spec fn Coordinator.span(self, lane: Int) -> Int { @up(lane) + @down(lane) }

// Where a lane's window starts, if it holds one.
pub spec fn Coordinator.floor(self, lane: Int) -> Int? {
  @busy.ledger.floors[try @seats.get(lane)?.window]
}

pub spec fn Coordinator.has_promised(self, lane: Int, low: Int, high: Int) -> Bool {
  @floor(lane) is some(floor) and low == floor and high == min(floor + @max_spread, @ceiling)
}

// Whether this is an offer that has yet to be settled.
pub spec fn Coordinator.is_out(self, offer: Offer) -> Bool {
  offer.lane < @threads
    and offer.ticket == @ticket(offer.lane)
    and offer.allowance.up == @up(offer.lane)
    and offer.allowance.down == @down(offer.lane)
    and @span(offer.lane) > 0
    and if offer.window is some(window) { @has_promised(offer.lane, window.low, window.high) }
}

spec fn Coordinator.has_fresh_ticket(self) -> Bool {
  @busy.visits > 0 and every seat in @seats { seat.ticket < @busy.visits }
}

pub spec fn Coordinator.overflows(self, change: Int) -> Bool {
  @low() == @high() and not (Int.min_value() <= @low() + change <= Int.max_value())
}

// Whether all lanes but one hold what they held before. For all of them, pass -1.
pub spec fn Coordinator.keeps_seats(self, before: Coordinator, except: Int) -> Bool {
  @threads == before.threads
    and @max_spread == before.max_spread
    and (@ceiling == before.ceiling or before.low() == before.high())
    and every lane in 0..@threads {
      lane == except
        or (@ticket(lane) == before.ticket(lane)
          and @up(lane) == before.up(lane)
          and @down(lane) == before.down(lane)
          and @floor(lane) == before.floor(lane))
    }
}

pub spec fn Coordinator.keeps_milestones(self, before: Coordinator) -> Bool {
  @tally.keeps_milestones(before.tally)
}

pub spec fn Coordinator.keeps_books(self, before: Coordinator) -> Bool {
  @keeps_seats(before, -1) and @low() == before.low() and @keeps_milestones(before)
}

pub spec fn Coordinator.has_settled(self, before: Coordinator, receipt: Receipt) -> Bool {
  @keeps_seats(before, receipt.lane)
    and @ticket(receipt.lane) == receipt.ticket
    and @span(receipt.lane) == 0
    and @low() == before.low() + receipt.level
    and @keeps_milestones(before)
}

// Whether the total has moved by `change`, and the lanes' only news is this offer, if there is one.
pub spec fn Coordinator.has_offered(
  self,
  before: Coordinator,
  change: Int,
  offered: Offer?,
) -> Bool {
  offer = offered else return @keeps_seats(before, -1) and @low() == before.low() + change
  @keeps_seats(before, offer.lane)
    and @is_out(offer)
    and before.span(offer.lane) == 0
    and before.ticket(offer.lane) < offer.ticket
    and @low() + offer.allowance.down == before.low() + change
}

spec fn Coordinator.has_dealt(self, before: Coordinator, offered: Offer?) -> Bool {
  @has_offered(before, 0, offered) and @ceiling == before.ceiling and @keeps_milestones(before)
}

// Only an exact counter fires milestones, and then just those that this change carried it to.
pub spec fn Coordinator.has_fired(
  self,
  before: Coordinator,
  change: Int,
  crossed: Crossing?,
) -> Bool {
  crossing = crossed else return @keeps_milestones(before)
  before.low() == before.high() and @tally.has_crossed(before.tally, before.low(), change, crossing)
}

pub spec fn Coordinator.has_answered(
  self,
  before: Coordinator,
  change: Int,
  answer: ChangeAnswer,
) -> Bool {
  match answer {
    :made(Changed { crossing, offer }) => @has_offered(before, change, offer)
      and @has_fired(before, change, crossing)
      and not before.overflows(change)
    :recall(offers) => before.low() < before.high()
      and @keeps_books(before)
      and every offer in offers { @is_out(offer) }
  }
}

// Only an exact counter makes a revision, and nothing else about it changes.
pub spec fn Coordinator.has_revised(
  self,
  before: Coordinator,
  revision: Revision,
  total: Int,
) -> Bool {
  total == before.low()
    and total == before.high()
    and total == @low()
    and @keeps_seats(before, -1)
    and @tally.fired() == before.tally.fired()
    and @tally.has_revised(before.tally, revision, total)
}

pub spec fn Coordinator.is_gathering(self) -> Bool { @patience is not none }
pub spec fn Coordinator.last_gathered(self) -> Int { @gathered_total }

// Whether there's a gather, and these offers are all that it has to wait for.
pub spec fn Coordinator.has_recalled(self, offers: [Offer]) -> Bool {
  @is_gathering() and every lane in 0..@threads {
    if @span(lane) > 0 {
      any offer in offers { offer.lane == lane }
    }
  }
}

spec fn Coordinator.has_recalled_all(self, answer: ChangeAnswer) -> Bool {
  answer is :recall(offers) and @has_recalled(offers)
}

// A gather ends only once the counter is exact, and that total is what it found.
pub spec fn Coordinator.keeps_gather(self, before: Coordinator) -> Bool {
  (before.low() == before.high() and @gathered_total == before.low())
    or (@gathered_total == before.gathered_total and if before.is_gathering() { @is_gathering() })
}

// Nothing is dealt during a gather, or under a hold.
pub spec fn Coordinator.holds_back(self, answer: ChangeAnswer) -> Bool {
  if @is_gathering() or @holds > 0 {
    if answer is :made(changed) { changed.offer is none }
  }
}

// Whether every allowance that's out was out before.
pub spec fn Coordinator.has_dealt_nothing(self, before: Coordinator) -> Bool {
  @threads == before.threads
    and @high() - @low() <= before.high() - before.low()
    and every lane in 0..@threads {
      @ticket(lane) == before.ticket(lane) and @span(lane) <= before.span(lane)
    }
}

// Each change counts a gather's patience down, and the next one then takes it over or ends it.
spec fn Coordinator.has_waited(self, before: Coordinator, answer: ChangeAnswer) -> Bool {
  left = before.patience else return true
  if left > 0 {
    if answer is :made(_) { @patience == left - 1 }
  } else {
    if before.low() == before.high() { not @is_gathering() } else { @has_recalled_all(answer) }
  }
}

// Whether allowances are out, and it's a milestone that limits them. It doesn't while over a
// quarter of the way there is kept in reserve.
spec fn Coordinator.is_sharing_distance(self) -> Bool {
  @low() < @high()
    and @tally.next_milestone() is some(next)
    and next - 1 - @low() <= @max_spread
    and not (@reserve.is_kept and 4 * (next - 1 - @high()) > next - 1 - @low())
}

// The range is as wide as all the lanes' allowances.
pub proof fn width_is_all_spans(coordinator: Coordinator) {
  claim coordinator.high() - coordinator.low()
    == range_list(0, coordinator.threads).sum(lane => coordinator.span(lane))
}

// No window reaches across zero, until the fence is abandoned.
pub proof fn window_is_on_one_side(coordinator: Coordinator, lane: Int) {
  claim if coordinator.floor(lane) is some(floor) and coordinator.fence.state() is not :abandoned {
    floor >= 0 or floor + coordinator.max_spread < 0
  }
}
