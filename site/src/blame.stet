// Shares the time that a wait lost among the fumbles and late shouts that lost it.
import ./chain { Link }
import ./losses { Losses }
import ./shouts { Shout }
import ./stop { Stop }
import ./tasks { Task }

part proofs/blame

pub type Fault = fumble(Task) | late_shout(number: Int)

pub type Kind = fumbles | late_shouts

table Fault.kind(self) -> Kind {
  :fumble(_)     => :fumbles
  :late_shout(_) => :late_shouts
}

// Some time that's put down to one fumble or shout.
pub data Share { fault: Fault, amount: Size }

// A link's fumble if it had one, and otherwise its shout, which needn't have been late.
pub fn fault_at(link: Link, shout: Shout) -> Fault {
  if link.attempt.is_fumble() { :fumble(link.task) } else { :late_shout(shout.number) }
}

// All that a link lost by that fault.
pub fn own_share(link: Link, shout: Shout, losses: Losses) -> Share {
  Share { fault: fault_at(link, shout), amount: losses.fumble + losses.late }
}

pub fn blamed_on(shares: [Share], kind: Kind) -> Int {
  proved require total(shares) <= Int.max_value()
  claim never panics
  claim result == kind_total(shares, kind) and 0 <= result <= total(shares)

  shares.sum(share => if share.fault.kind() == kind { share.amount } else { 0 })
}

// Puts up to `held_up` down to the faults of one kind on a trail. `lost` is what each of the
// trail's faults lost, and `blamed` has the shares of the chain's earlier links. Only what the
// trail lost beyond those can have held this link up.
pub fn share_out(held_up: Int, kind: Kind, lost: [Share], blamed: [Share]) -> List<Share> {
  proved require held_up >= 0 and has_no_repeats(lost)
  proved require total(lost) <= Int.max_value() and total(blamed) <= Int.max_value()
  claim never panics
  claim total(result) == min(held_up, max(0, kind_total(lost, kind) - kind_total(blamed, kind)))
  claim kind_total(result, kind) == total(result) and fits_within(result, kind, lost, blamed)
  claim every share in result {
    any loss in lost { loss.fault == share.fault }
  }

  traced = (blamed_on(lost, kind) - blamed_on(blamed, kind)).clamp(0, held_up)
  proof overlap_is_within_kind(lost, blamed, kind)

  // The latest takes its share first, up to what it lost less what it's been blamed for already. So
  // the chain's own take nothing, since their own waits have been put down to them in full.
  var shares = List<Share>(), left = traced
  for index, loss in reverse lost {
    invariant 0 <= left == traced - total(shares)
    invariant left == 0
      or total(shares) >= kind_total(lost[index..], kind) - overlap(lost[index..], blamed, kind)
    invariant every share in shares { is_of_kind(share.fault, kind) }
    invariant every fault: Fault {
      put_down_to(shares, fault)
        <= max(0, put_down_to(lost[index..], fault) - put_down_to(blamed, fault))
    }

    taken = blamed.sum(share => if share.fault == loss.fault { share.amount } else { 0 })
    amount = min(left, loss.amount - taken)
    if loss.fault.kind() == kind and amount > 0 {
      shares.insert(0, Share { fault: loss.fault, amount })
      left -= amount
    }
  }

  shares
}

// The rest is for claims, and mustn't call the code above.

// Whether no fumble or shout has been given more than it lost, and all came before this time.
pub spec fn is_fair_blame(stop: Stop, shouts: [Shout], shares: [Share], time: Int) -> Bool {
  opaque
  every fault: Fault {
    put_down_to(shares, fault) <= lost_by(stop, shouts, fault, time)
  }
}

spec fn lost_by(stop: Stop, shouts: [Shout], fault: Fault, before: Int) -> Int {
  match fault {
    :fumble(task) => {
      attempt = stop.attempts.get(task) else return 0
      if attempt.arrived < attempt.free and attempt.called < before { 30 } else { 0 }
    }
    :late_shout(number) => {
      shout = shouts.get(number - 1) else return 0
      if shout.time < before { lateness(shout) } else { 0 }
    }
  }
}

pub spec fn lateness(shout: Shout) -> Int { max(0, shout.time - shout.earliest) }

// Whether the shares give just this much to fumbles, and this much to late shouts.
pub spec fn adds_up_to(shares: [Share], fumble: Int, late: Int) -> Bool {
  total(shares) == fumble + late
    and kind_total(shares, :fumbles) == fumble
    and kind_total(shares, :late_shouts) == late
}

pub spec fn total(shares: [Share]) -> Int { shares.sum(share => share.amount) }

pub spec fn kind_total(shares: [Share], kind: Kind) -> Int {
  shares.sum(share => if is_of_kind(share.fault, kind) { share.amount } else { 0 })
}

spec fn is_of_kind(fault: Fault, kind: Kind) -> Bool { (fault is :fumble(_)) == (kind == :fumbles) }

spec fn put_down_to(shares: [Share], fault: Fault) -> Int {
  shares.sum(share => if share.fault == fault { share.amount } else { 0 })
}

// Whether the shares go only to faults of one kind, each up to what it lost and hasn't been blamed
// for.
spec fn fits_within(shares: [Share], kind: Kind, lost: [Share], blamed: [Share]) -> Bool {
  opaque
  every fault: Fault {
    room = max(0, put_down_to(lost, fault) - put_down_to(blamed, fault))
    put_down_to(shares, fault) <= if is_of_kind(fault, kind) { room } else { 0 }
  }
}

// Whether each share has some time in it, and a fault of its own.
pub spec fn has_no_repeats(lost: [Share]) -> Bool {
  every index, loss in lost {
    loss.amount > 0 and every earlier in 0..index { lost[earlier].fault != loss.fault }
  }
}

pub spec fn is_numbered(shouts: [Shout]) -> Bool {
  every index, shout in shouts { shout.number == index + 1 }
}
