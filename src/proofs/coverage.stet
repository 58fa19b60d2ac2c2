// The terms of coverage's claims, and why regional rates can't change who provides a need. The
// rules for that don't mention them, and leave only one way to list the needs.
part of coverage

pub spec fn have_distinct_needs(covers: [Cover]) -> Bool {
  rules.has_no_repeat(covers.map(cover => cover.need))
}

pub spec fn can_provide(design: Design, cover: Cover) -> Bool {
  (cover.provider is :supplier) == comes_with_component(design, cover.need)
    and match cover.provider {
      :supplier => true
      :license(position) =>
        design.licenses.get(position) is some(license) and offers(license, cover.need)
      :nobody => every license in design.licenses { not offers(license, cover.need) }
    }
}

pub spec fn listed_under(covers: [Cover], chosen: Provider) -> [Need] {
  covers.filter(cover => cover.provider == chosen).map(cover => cover.need)
}

pub proof fn covers_ignore_rates(design: Design, rerated: Design, sale: Sale) {
  require rules.differ_only_in_rates(design, rerated) and rules.has_distinct_fees(design.licenses)

  claim covers(design, sale) == covers(rerated, sale)

  listing_ignores_rates(design, rerated, covers(rerated, sale))
  only_one_listing(design, covers(design, sale), covers(rerated, sale))
}

spec fn is_right_listing(design: Design, listed: [Cover]) -> Bool {
  (every cover in listed { can_provide(design, cover) })
    and overlaps.every_fee_is_needed(design, listed)
    and overlaps.are_listed_by_rank(design, listed)
}

proof fn listing_ignores_rates(design: Design, rerated: Design, listed: [Cover]) {
  require rules.differ_only_in_rates(design, rerated) and is_right_listing(rerated, listed)

  claim is_right_listing(design, listed)

  prove every cover: Cover {
    every need: Need {
      overlaps.also_covers(design, cover, need) == overlaps.also_covers(rerated, cover, need)
    }
  }
}

spec fn are_rival_listings(design: Design, one: [Cover], other: [Cover]) -> Bool {
  rules.has_distinct_fees(design.licenses)
    and is_right_listing(design, one)
    and is_right_listing(design, other)
    and one.size == other.size
    and every at, cover in one { cover.need == other[at].need }
}

proof fn only_one_listing(design: Design, one: [Cover], other: [Cover]) {
  require are_rival_listings(design, one, other)

  claim one == other

  same_fees_below(design, one, other, 2 * design.licenses.size + 1)
  prove every at, cover in one { cover.provider == other[at].provider }
}

// From 1 for the lowest rank, to twice the number of licenses.
spec fn height(design: Design, position: Int) -> Int {
  is_pool = design.licenses.get(position)?.is_pool else false
  (if is_pool { 2 * design.licenses.size } else { design.licenses.size }) - position
}

// Below some height, each fee that's paid in one listing is paid in the other.
spec fn pays_as_much_below(design: Design, one: [Cover], other: [Cover], level: Int) -> Bool {
  every bought in one {
    if bought.provider is :license(position) and height(design, position) < level {
      any own in other {
        own.provider == bought.provider and overlaps.also_covers(design, bought, own.need)
      }
    }
  }
}

proof fn same_fees_below(design: Design, one: [Cover], other: [Cover], level: Int) {
  require are_rival_listings(design, one, other)

  claim pays_as_much_below(design, one, other, level)
  claim pays_as_much_below(design, other, one, level)

  if level > 0 {
    same_fees_below(design, one, other, level - 1)
    one_rank_higher(design, one, other, level - 1)

    // The same goes with the two listings swapped.
    one_rank_higher(design, other, one, level - 1)
  }
}

// A fee that's paid has a need that no higher license offers, and no lower one's fees cover. The
// lower ones cover no more in the other listing, so that has to pay the fee too.
proof fn one_rank_higher(design: Design, one: [Cover], other: [Cover], level: Int) {
  require are_rival_listings(design, one, other) and pays_as_much_below(design, other, one, level)

  claim pays_as_much_below(design, one, other, level + 1)
}
