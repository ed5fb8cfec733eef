// Runs a real coordinator and its stripes through random locked steps. Any offer or receipt that
// was ever made may turn up again, as it would from a thread that was paused.

import random
import ../activity { Threads }
import ../coordinator { ChangeAnswer, Changed, Coordinator }
import ../revision { Revision }
import ../stripe { Amount, Bounds, Change, Offer, Receipt, Request, Stripe }
import ../tally { Tally }

type World {
  coordinator: Coordinator,
  stripes: List<Stripe>,
  offers: List<Offer> = [],
  receipts: List<Receipt> = [],
  total: Int = 0,      // The true total.
  pending: List<Int>,  // The milestones that it has yet to reach, lowest first.
  fired: List<Int> = [],
}

// Mostly a recent item, since only those are likely to matter.
fn pick<T: Copy>(items: [T], edit rng: random.Rng) -> T? {
  copy rng.choice(if rng.below(8) == 0 { items } else { items.last_items(3) })
}

fn World.step(edit self, revises: Bool, edit rng: random.Rng) {
  lane = u8(rng.below(@stripes.size))
  change = if rng.below(30) == 0 { rng.between(-300, 300) } else { rng.between(-8, 20) }
  receipt = pick(@receipts, edit rng) else Receipt { lane }
  request = Request { receipt, change, reads: u8(100 * rng.below(3)) }
  match rng.below(if revises { 42 } else { 40 }) {
    0 => _ = @coordinator.start_gather()
    1 => {
      total = @coordinator.finish_gather()
      if @coordinator.is_exact() { expect total == @total }
    }
    2..=7 => if pick(@offers, edit rng) is some(made) {
      @stripes[made.lane].seal(made)
      @receipts.push(@stripes[made.lane].receipt(made.lane))
    }
    8..=15 => if pick(@offers, edit rng) is some(made) { @stripes[made.lane].renew(made) }
    16..=19 => {
      has_handed_in = @coordinator.settle(receipt)
      @hear(change, @coordinator.submit(request, has_handed_in))
    }
    20..=21 => @hear(change, @coordinator.resubmit(request))
    22..=25 => _ = @coordinator.settle(receipt)
    40..=41 => @move_milestone(@total + rng.between(-50, 1000))
    else => if @stripes[lane].spend(change) {
      @total += change
    } else {
      @receipts.push(@stripes[lane].receipt(lane))
    }
  }
}

fn World.hear(edit self, change: Change, answer: ChangeAnswer) {
  match answer {
    :recall(recalls) => @offers.extend(recalls)
    :made(Changed { crossing, offer: offered }) => {
      @total += change
      total = @total
      expect (crossing?.milestones else []) == @pending.filter(goal => goal <= total)
      expect (crossing?.total else total) == total
      @fired.extend(crossing?.milestones else [])
      @pending.retain(goal => goal > total)
      if offered is some(offer) { @offers.push(offer) }
    }
  }
}

// Tries to put a new milestone in place of the lowest.
fn World.move_milestone(edit self, goal: Int) {
  drop = copy @pending.first_items(1)
  is_allowed = goal > @total and not @pending.has(goal) and not @fired.has(goal)
  answer = @coordinator.revise(Revision.new([goal], drop)) catch _ {
    expect not is_allowed
    return
  }

  match answer {
    :recall(recalls) => @offers.extend(recalls)
    :made(total) => {
      expect is_allowed and total == @total
      @pending = (@pending[drop.size..] + [goal]).sorted()
    }
  }
}

fn World.fits(self, bounds: Bounds) -> Bool {
  bounds.low <= @total <= bounds.high
    and bounds.high - bounds.low <= @coordinator.max_spread
    and @pending.all(goal => bounds.high < goal)
}

type FewThreads = Int where 1 <= it <= 4

test "no order of steps loses a change, misses a milestone or breaks the bounds" (
  threads: FewThreads,
  seed: Int,
) {
  var rng = random.new(seed)
  pending: List<Int> = [500, 520, 1500, 2500]
  var world = World {
    coordinator: Coordinator.new(Tally.new(pending, 0), rng.between(0, 1500), threads),
    stripes: List.filled(threads, Stripe.unused()),
    pending,
  }

  revises = each(false, true)
  var dips = 0
  for _ in 0..1000 {
    before = world.total
    world.step(revises, edit rng)
    expect world.fits(world.coordinator.bounds())
    for stripe in world.stripes {
      if stripe.bounds() is some(bounds) { expect world.fits(bounds) }
    }

    if world.total < 0 <= before { dips += 1 }
    for quick in world.stripes.map(stripe => stripe.bounds()) + [world.coordinator.quick_bounds()] {
      if quick is some(bounds) { expect bounds.low >= 0 or world.total < 0 or dips > 10 }
    }
  }
}
