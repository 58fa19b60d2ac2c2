// The terms of the claims on `strike_out`, and why it leaves every need covered and no fee to
// spare.
part of overlaps

pub spec fn are_first_choices(design: Design, covers: [Cover]) -> Bool {
  every cover in covers { is_first(design, cover) }
}

spec fn is_first(design: Design, cover: Cover) -> Bool {
  if cover.provider is :license(position) { is_first_choice(design, position, cover.need) }
}

// The needs are the same, and one only moves from a license to another that offers it.
pub spec fn only_moved(design: Design, before: [Cover], after: [Cover]) -> Bool {
  after.size == before.size
    and (every at, cover in after {
      cover.need == before[at].need
        and if before[at].provider is :license(_) {
          cover.provider is :license(position)
            and design.licenses.get(position) is some(license)
            and offers(license, cover.need)
        } else {
          cover.provider == before[at].provider
        }
    })
}

pub spec fn every_fee_is_needed(design: Design, covers: [Cover]) -> Bool {
  every bought in covers {
    if bought.provider is :license(_) { is_fee_needed(design, covers, bought) }
  }
}

// The fee that's paid for `bought` is due by rank for a need that no other license's fees cover.
pub spec fn is_fee_needed(design: Design, covers: [Cover], bought: Cover) -> Bool {
  bought.provider is :license(position) and any own in covers {
    own.provider == bought.provider
      and also_covers(design, bought, own.need)
      and is_first_choice(design, position, own.need)
      and every other in covers {
        if also_covers(design, other, own.need) { other.provider == own.provider }
      }
  }
}

pub spec fn are_listed_by_rank(design: Design, covers: [Cover]) -> Bool {
  every cover in covers {
    every other in covers {
      if cover.provider is :license(listed)
          and other.provider is :license(position)
          and also_covers(design, other, cover.need) {
        not outranks(design, position, listed)
      }
    }
  }
}

// Whether the fee that's paid for one need covers another.
pub spec fn also_covers(design: Design, bought: Cover, need: Need) -> Bool {
  bought.provider is :license(position)
    and design.licenses.get(position) is some(license)
    and offers(license, need)
    and has_one_fee_for(license, bought.need, need)
}

spec fn is_fee_for(design: Design, id: FeeId, need: Need) -> Bool {
  design.licenses.get(id.position) is some(license)
    and license.fees.get(id.fee) is some(fee)
    and offers(license, need)
    and fee.rights.has(need.right)
    and if fee.price is :percent_of_components(_) {
      id.component == need.component
    } else {
      id.component is none
    }
}

spec fn is_due(design: Design, cover: Cover, due: FeeId?) -> Bool {
  if due is some(fee) {
    cover.provider == :license(fee.position) and is_fee_for(design, fee, cover.need)
  } else {
    cover.provider is not :license(_)
  }
}

spec fn is_met(design: Design, standing: Set<FeeId>, need: Need) -> Bool {
  any fee in standing { is_fee_for(design, fee, need) }
}

// Some need made this fee due, and no other license's standing fee covers it.
spec fn has_own_need(design: Design, ranked: [Cover], standing: Set<FeeId>, fee: FeeId) -> Bool {
  any own in ranked { is_own_need(design, standing, fee, own) }
}

spec fn is_own_need(design: Design, standing: Set<FeeId>, fee: FeeId, own: Cover) -> Bool {
  is_due(design, own, fee) and every other in standing {
    if is_fee_for(design, other, own.need) { other.position == fee.position }
  }
}

spec fn is_settled(design: Design, standing: Set<FeeId>, before: Cover, after: Cover) -> Bool {
  after.need == before.need
    and if before.provider is :license(_) {
      after.provider is :license(position)
        and (any fee in standing {
          fee.position == position and is_fee_for(design, fee, after.need)
        })
        and every other in standing {
          if is_fee_for(design, other, after.need) {
            not outranks(design, other.position, position)
          }
        }
    } else {
      after.provider == before.provider
    }
}

proof fn settled_covers(design: Design, standing: Set<FeeId>, before: [Cover], after: [Cover]) {
  require are_first_choices(design, before) and after.size == before.size
  require every fee in standing { has_own_need(design, before, standing, fee) }
  require every at, cover in after { is_settled(design, standing, before[at], cover) }

  claim only_moved(design, before, after)
  claim if has_distinct_fees(design.licenses) { every_fee_is_needed(design, after) }
  claim if has_distinct_fees(design.licenses) { are_listed_by_rank(design, after) }

  // A need is listed under a standing fee. That fee's own need can only be listed there too, and
  // every other listing stands on a fee that doesn't cover it.
  if has_distinct_fees(design.licenses) {
    prove every bought in after {
      if bought.provider is :license(_) { is_fee_needed(design, after, bought) }
    } by {
      prove every fee in standing {
        if bought.provider == :license(fee.position) and is_fee_for(design, fee, bought.need) {
          is_fee_needed(design, after, bought)
        }
      } by {
        prove every own in before {
          if is_own_need(design, standing, fee, own) { is_fee_needed(design, after, bought) }
        } by {
          prove every other_at, other in after {
            if also_covers(design, other, own.need) { other.provider == bought.provider }
          } by {
            prove is_settled(design, standing, before[other_at], other)
          }
        }
      }
    }
  }
}
