// Strikes out each fee that buys nothing beyond what other fees cover.
import ./coverage { Cover, Need }
import ./design { Design, Name }
import ./rules { has_distinct_fees, has_one_fee_for, is_first_choice, offers, outranks }

part proofs/overlaps

// One fee of one license. A share of components is a separate fee for each component.
data FeeId {
  position: Size,  // the license's, in the design
  fee: Size,       // its position among the license's fees
  component: Name?,
}

// Takes needs that are listed under their first choice of license, and moves those whose fee is
// struck out to the highest-ranked license whose standing fee covers them.
pub fn strike_out(design: Design, edit covers: [Cover]) {
  proved require are_first_choices(design, covers)

  claim only_moved(design, old covers, covers)
  claim if has_distinct_fees(design.licenses) { every_fee_is_needed(design, covers) }
  claim if has_distinct_fees(design.licenses) { are_listed_by_rank(design, covers) }

  due = covers.map(cover => fee_for(design, cover))
  standing = standing_fees(design, covers, due)
  for at, edit cover in covers {
    invariant every done in 0..at {
      is_settled(design, standing, (old covers)[done], covers[done])
    }

    if due[at] is some(fee) and not standing.has(fee) {
      cover.provider = :license(best_cover(design, standing, cover.need).position)
    }
  }

  proof settled_covers(design, standing, old covers, covers)
}

// The fee that a need makes due, if it's listed under a license.
fn fee_for(design: Design, cover: Cover) -> FeeId? {
  proved require is_first(design, cover)

  claim is_due(design, cover, result)

  :license(position) = cover.provider else return none
  fees = design.licenses[position].fees
  fee = fees.find_where(each => each.rights.has(cover.need.right)) else never
  is_per_component = fees[fee].price is :percent_of_components(_)
  FeeId { position, fee, component: if is_per_component { cover.need.component } else { none } }
}

// Goes up from the lowest rank, and keeps a fee if a need that made it due has no other cover.
// Only a lower rank can give that cover, and those fees are settled by then. Whatever else we need
// from the fee made a higher one due, which hasn't been struck out yet.
fn standing_fees(design: Design, covers: [Cover], due: [FeeId?]) -> Set<FeeId> {
  proved require are_first_choices(design, covers) and due.size == covers.size
  proved require every at, fee in due { is_due(design, covers[at], fee) }

  claim every cover in covers {
    if cover.provider is :license(_) { is_met(design, result, cover.need) }
  }

  claim every fee in result { has_own_need(design, covers, result, fee) }

  var order = List.filled_by(due.size, at => at)
  order.sort_by_int(at => if due[at] is some(fee) { rank(design, fee.position) } else { 0 })

  var standing = Set<FeeId>()
  for step, at in order {
    invariant every done in order[..step] {
      due[done] is none or is_met(design, standing, covers[done].need)
    }

    invariant every fee in standing { has_own_need(design, covers, standing, fee) }
    invariant every fee in standing {
      every left in step..order.size {
        if due[order[left]] is some(later) { not outranks(design, fee.position, later.position) }
      }
    }

    fee = due[at] else continue
    if standing.has(fee) { continue }
    need = covers[at].need
    if not standing.any(other => other.position != fee.position and other.covers(design, need)) {
      standing.add(fee)
    }
  }

  standing
}

// The highest-ranked standing fee that covers a need.
fn best_cover(design: Design, standing: Set<FeeId>, need: Need) -> FeeId {
  proved require is_met(design, standing, need)

  claim standing.has(result) and is_fee_for(design, result, need)
  claim every other in standing {
    if is_fee_for(design, other, need) { not outranks(design, other.position, result.position) }
  }

  covering = standing.filter(fee => fee.covers(design, need)).into_list()
  covering.max_by(fee => rank(design, fee.position)) else never
}

// Pools are above the other licenses, and an earlier license is above a later one of its kind.
fn rank(design: Design, position: Size) -> Int {
  (if design.licenses[position].is_pool { design.licenses.size } else { 0 }) - position
}

fn FeeId.covers(self, design: Design, need: Need) -> Bool {
  claim result == is_fee_for(design, self, need)

  license = design.licenses[@position]
  fee = license.fees[@fee]
  is_in_base = if fee.price is :percent_of_components(_) {
    @component == need.component
  } else {
    @component is none
  }

  is_in_base and fee.rights.has(need.right) and coverage.allows(license, need)
}
