// Shares the time that a wait was traced to among the fumbles and late shouts that lost it.
import ./chain { Link }
import ./shouts { Losses, Shout }
import ./tasks { Task }

pub type Fault = fumble(Task) | late_shout(number: Int)

pub fn Fault.is_fumble(self) -> Bool { self is :fumble(_) }

// Some time that's put down to one fumble or shout.
pub data Share { fault: Fault, amount: Int }

// All that a link lost by its own fumble, or else by its shout being late, which may be nothing.
pub fn own_share(link: Link, shout: Shout, split: Losses) -> Share {
  Share { fault: fault_at(link, shout), amount: split.fumble + split.late }
}

pub fn fault_at(link: Link, shout: Shout) -> Fault {
  if link.attempt.is_fumble() { :fumble(link.task) } else { :late_shout(shout.number) }
}

pub fn put_down_to(shares: [Share], fault: Fault) -> Int {
  shares.sum(share => if share.fault == fault { share.amount } else { 0 })
}

// `lost` has all that each of a trail's fumbles lost, or each of its shouts, earliest first. The
// latest takes its share first, up to what it lost less what's in `blamed` already. So the chain's
// own take nothing, since their own waits have been put down to them in full.
pub fn share_out(traced: Int, lost: [Share], blamed: [Share]) -> List<Share> {
  var shares = List<Share>(), left = traced
  for loss in reverse lost {
    amount = min(left, loss.amount - put_down_to(blamed, loss.fault))
    if amount > 0 {
      shares.insert(0, Share { fault: loss.fault, amount })
      left -= amount
    }
  }

  shares
}
