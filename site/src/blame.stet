// Shares the time that a wait was traced to among the fumbles and late shouts that lost it.
import ./chain { Link }
import ./counting { lateness }
import ./shouts { Losses, Shout }
import ./stop { Stop }
import ./tasks { Task }

pub type Fault = fumble(Task) | late_shout(number: Int)

// Some time that's put down to one fumble or shout.
pub data Share { fault: Fault, amount: Size }

// A link's fumble if it had one, and otherwise its shout, which needn't have been late.
pub fn fault_at(link: Link, shout: Shout) -> Fault {
  if link.attempt.is_fumble() { :fumble(link.task) } else { :late_shout(shout.number) }
}

// All that a link lost by that fault.
pub fn own_share(link: Link, shout: Shout, split: Losses) -> Share {
  Share { fault: fault_at(link, shout), amount: split.fumble + split.late }
}

// All that each of a trail's fumbles and late shouts lost, earliest first.
pub data TrailLosses { fumbles: List<Share> = [], late_shouts: List<Share> = [] }

// Who a wait's traced time is put down to: fumbles and then shouts, each earliest first.
pub fn shares_of(lost: TrailLosses, fumble: Int, late: Int, blamed: [Share]) -> List<Share> {
  proved require are_of_a_kind(lost.fumbles, true) and are_of_a_kind(lost.late_shouts, false)
  proved require 0 <= fumble <= max(0, total(lost.fumbles) - kind_total(blamed, true))
  proved require 0 <= late <= max(0, total(lost.late_shouts) - kind_total(blamed, false))
  proved require total(blamed) <= Int.max_value()
  claim never panics
  claim adds_up_to(result, fumble, late) and fits_within(lost, blamed, result)

  proof overlap_is_within_kind(lost.fumbles, blamed, true)
  proof overlap_is_within_kind(lost.late_shouts, blamed, false)
  share_out(fumble, lost.fumbles, blamed) + share_out(late, lost.late_shouts, blamed)
}

// The latest takes its share first, up to what it lost less what's in `blamed` already. So the
// chain's own take nothing, since their own waits have been put down to them in full.
fn share_out(traced: Int, lost: [Share], blamed: [Share]) -> List<Share> {
  proved require traced >= 0 and total(blamed) <= Int.max_value()
  claim never panics
  claim every share in result {
    any loss in lost { loss.fault == share.fault }
  }

  claim every fault: Fault {
    put_down_to(result, fault) <= max(0, put_down_to(lost, fault) - put_down_to(blamed, fault))
  }

  claim min(traced, total(lost) - overlap(lost, blamed)) <= total(result) <= traced

  var shares = List<Share>(), left = traced
  for index, loss in reverse lost {
    invariant 0 <= left == traced - total(shares)
    invariant left == 0 or total(shares) >= total(lost[index..]) - overlap(lost[index..], blamed)
    invariant every fault: Fault {
      put_down_to(shares, fault)
        <= max(0, put_down_to(lost[index..], fault) - put_down_to(blamed, fault))
    }

    taken = blamed.sum(share => if share.fault == loss.fault { share.amount } else { 0 })
    amount = min(left, loss.amount - taken)
    if amount > 0 {
      shares.insert(0, Share { fault: loss.fault, amount })
      left -= amount
    }
  }

  shares
}

// The rest is for claims and proofs.

// Whether no fumble or shout has been given more than it lost, and all came before this time.
pub spec fn is_fair_blame(stop: Stop, shouts: [Shout], shares: [Share], time: Int) -> Bool {
  opaque
  every fault: Fault {
    put_down_to(shares, fault) <= lost_by(stop, shouts, fault, time)
  }
}

spec fn lost_by(stop: Stop, shouts: [Shout], fault: Fault, before: Int) -> Int {
  match fault {
    :fumble(task) => {
      attempt = stop.attempts.get(task) else return 0
      if attempt.arrived < attempt.free and attempt.called < before { 30 } else { 0 }
    }
    :late_shout(number) => {
      shout = shouts.get(number - 1) else return 0
      if shout.time < before { lateness(shout) } else { 0 }
    }
  }
}

// Whether the shares give just this much to fumbles, and this much to late shouts.
pub spec fn adds_up_to(shares: [Share], fumble: Int, late: Int) -> Bool {
  total(shares) == fumble + late
    and kind_total(shares, true) == fumble
    and kind_total(shares, false) == late
}

pub spec fn total(shares: [Share]) -> Int { shares.sum(share => share.amount) }

spec fn kind_total(shares: [Share], of_fumbles: Bool) -> Int {
  shares.sum(share => if (share.fault is :fumble(_)) == of_fumbles { share.amount } else { 0 })
}

spec fn put_down_to(shares: [Share], fault: Fault) -> Int {
  shares.sum(share => if share.fault == fault { share.amount } else { 0 })
}

// How much of `blamed` is put down to the faults in `lost`.
spec fn overlap(lost: [Share], blamed: [Share]) -> Int {
  lost.sum(loss => put_down_to(blamed, loss.fault))
}

// Whether these are all fumbles or else all late shouts, with none listed twice.
pub spec fn are_of_a_kind(lost: [Share], of_fumbles: Bool) -> Bool {
  every index, loss in lost {
    loss.amount > 0
      and (loss.fault is :fumble(_)) == of_fumbles
      and every earlier in 0..index { lost[earlier].fault != loss.fault }
  }
}

pub spec fn was_lost_fairly(
  stop: Stop,
  shouts: [Shout],
  lost: TrailLosses,
  in_all: Losses,
  time: Int,
) -> Bool {
  are_of_a_kind(lost.fumbles, true)
    and are_of_a_kind(lost.late_shouts, false)
    and total(lost.fumbles) == in_all.fumble
    and total(lost.late_shouts) == in_all.late
    and is_fair_blame(stop, shouts, lost.fumbles, time)
    and is_fair_blame(stop, shouts, lost.late_shouts, time)
}

spec fn fits_within(lost: TrailLosses, blamed: [Share], shares: [Share]) -> Bool {
  opaque
  every fault: Fault {
    own = if fault is :fumble(_) { lost.fumbles } else { lost.late_shouts }
    put_down_to(shares, fault) <= max(0, put_down_to(own, fault) - put_down_to(blamed, fault))
  }
}

pub proof fn stays_fair(
  stop: Stop,
  shouts: [Shout],
  lost: TrailLosses,
  blamed: [Share],
  shares: [Share],
  time: Int,
) {
  require is_fair_blame(stop, shouts, lost.fumbles, time)
    and is_fair_blame(stop, shouts, lost.late_shouts, time)
  require is_fair_blame(stop, shouts, blamed, time) and fits_within(lost, blamed, shares)
  claim is_fair_blame(stop, shouts, blamed + shares, time)
}

// This is why there's always room on a trail for what was traced to it. Its faults can't have been
// given more than all the faults of their kind.
pub proof fn overlap_is_within_kind(lost: [Share], blamed: [Share], of_fumbles: Bool) {
  require are_of_a_kind(lost, of_fumbles)
  claim overlap(lost, blamed) <= kind_total(blamed, of_fumbles)

  if blamed.size > 0 {
    (rest, last) = (blamed[..blamed.size - 1], blamed[blamed.size - 1])
    overlap_is_within_kind(lost, rest, of_fumbles)
    one_more_share(lost, rest, last, of_fumbles)
  }
}

proof fn one_more_share(lost: [Share], blamed: [Share], share: Share, of_fumbles: Bool) {
  require are_of_a_kind(lost, of_fumbles)
  claim overlap(lost, blamed + [share])
    == overlap(lost, blamed)
      + if lost.any(loss => loss.fault == share.fault) { share.amount } else { 0 }

  if lost.size > 0 {
    one_more_share(lost[..lost.size - 1], blamed, share, of_fumbles)
  }
}

// A link's own fault has no share yet, among those that came before it was called.
pub proof fn own_share_is_new(
  stop: Stop,
  shouts: [Shout],
  link: Link,
  shout: Shout,
  shares: [Share],
  own: Share,
  later: Int,
) {
  require stop.attempts.get(link.task) == some(link.attempt) and link.attempt.called < later
  require shouts.get(shout.number - 1) == some(shout) and shout.time == link.attempt.called
  require own.fault == fault_at(link, shout)
    and own.amount <= if link.attempt.is_fumble() { 30 } else { lateness(shout) }
  require is_fair_blame(stop, shouts, shares, link.attempt.called)
  claim every share in shares { share.amount == 0 or share.fault != own.fault }
  claim is_fair_blame(stop, shouts, shares, later)
    and is_fair_blame(stop, shouts, shares + [own], later)
}

pub spec fn is_numbered(shouts: [Shout]) -> Bool {
  every index, shout in shouts { shout.number == index + 1 }
}
