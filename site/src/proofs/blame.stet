// Why no loss is blamed twice, and why all that's traced can be blamed on somebody.
part of blame

// A link's own fault has no share yet, among those that came before it was called.
pub proof fn own_share_is_new(
  stop: Stop,
  shouts: [Shout],
  link: Link,
  shout: Shout,
  shares: [Share],
  own: Share,
  later: Int,
) {
  require stop.attempts.get(link.task) == some(link.attempt) and link.attempt.called < later
  require shouts.get(shout.number - 1) == some(shout) and shout.time == link.attempt.called
  require own.fault == fault_at(link, shout)
    and own.amount <= if link.attempt.is_fumble() { 30 } else { lateness(shout) }
  require is_fair_blame(stop, shouts, shares, link.attempt.called)
  claim every share in shares { share.amount == 0 or share.fault != own.fault }
  claim is_fair_blame(stop, shouts, shares, later)
    and is_fair_blame(stop, shouts, shares + [own], later)
}

// A fault is of only one kind, so it gets a share in only one of a wait's two rounds.
pub proof fn stays_fair(
  stop: Stop,
  shouts: [Shout],
  lost: [Share],
  blamed: [Share],
  fumbles: [Share],
  late_shouts: [Share],
  time: Int,
) {
  require is_fair_blame(stop, shouts, lost, time) and is_fair_blame(stop, shouts, blamed, time)
  require fits_within(fumbles, :fumbles, lost, blamed)
    and fits_within(late_shouts, :late_shouts, lost, blamed)
  claim is_fair_blame(stop, shouts, blamed + (fumbles + late_shouts), time)
}

// How much of `blamed` is put down to the faults of one kind in `lost`.
spec fn overlap(lost: [Share], blamed: [Share], kind: Kind) -> Int {
  lost.sum(loss => if is_of_kind(loss.fault, kind) { put_down_to(blamed, loss.fault) } else { 0 })
}

// This is why there's always room on a trail for what was traced to it. Its faults can't have been
// given more than all the faults of their kind.
proof fn overlap_is_within_kind(lost: [Share], blamed: [Share], kind: Kind) {
  require has_no_repeats(lost)
  claim overlap(lost, blamed, kind) <= kind_total(blamed, kind)

  if blamed.size > 0 {
    (rest, last) = (blamed[..blamed.size - 1], blamed[blamed.size - 1])
    overlap_is_within_kind(lost, rest, kind)
    one_more_share(lost, rest, last, kind)
  }
}

proof fn one_more_share(lost: [Share], blamed: [Share], share: Share, kind: Kind) {
  require has_no_repeats(lost)
  claim overlap(lost, blamed + [share], kind)
    == overlap(lost, blamed, kind)
      + if is_of_kind(share.fault, kind) and lost.any(loss => loss.fault == share.fault) {
        share.amount
      } else {
        0
      }

  if lost.size > 0 { one_more_share(lost[..lost.size - 1], blamed, share, kind) }
}

// If no one fault is blamed for more than it lost, then nor are all those of a kind together.
pub proof fn totals_are_capped(stop: Stop, shouts: [Shout], shares: [Share], time: Int) {
  require is_numbered(shouts) and is_fair_blame(stop, shouts, shares, time)
  claim kind_total(shares, :fumbles) <= 30 * stop.fumbles()
  claim kind_total(shares, :late_shouts) <= shouts.sum(lateness)

  fumbles = stop.attempts.keys().map(task => Fault.fumble(task))
  kind_is_capped(stop, shouts, shares, time, :fumbles, fumbles)
  late_shouts = shouts.map(shout => Fault.late_shout(shout.number))
  kind_is_capped(stop, shouts, shares, time, :late_shouts, late_shouts)
}

// `faults` has to list each one of this kind that lost any time.
proof fn kind_is_capped(
  stop: Stop,
  shouts: [Shout],
  shares: [Share],
  time: Int,
  kind: Kind,
  faults: [Fault],
) {
  require is_fair_blame(stop, shouts, shares, time)
  require every fault: Fault {
    not is_of_kind(fault, kind) or lost_by(stop, shouts, fault, time) == 0 or faults.has(fault)
  }

  claim kind_total(shares, kind) <= faults.sum(fault => lost_by(stop, shouts, fault, time))

  add_up_by_fault(shares, faults)
  sum_le(faults, fault => put_down_to(shares, fault), fault => lost_by(stop, shouts, fault, time))
}

proof fn add_up_by_fault(shares: [Share], faults: [Fault]) {
  claim shares.sum(share => if faults.has(share.fault) { share.amount } else { 0 })
    <= faults.sum(fault => put_down_to(shares, fault))

  if faults.size > 0 { add_up_by_fault(shares, faults[..faults.size - 1]) }
}
