// Why a sound design's licenses meet the conditions in the claims on a market's price.
part of validation

pub proof fn sound_licenses(design: Design) {
  claim if rules.is_sound(design) {
    rules.has_sound_limits(design.licenses) and rules.has_distinct_fees(design.licenses)
  }

  if rules.is_sound(design) {
    prove every license in design.licenses { rules.share_no_right(license.fees) } by {
      shared_right_repeats(license.fees)
    }
  }
}

proof fn shared_right_repeats(fees: [Fee]) {
  require has_no_repeat(fees.flat_map(fee => fee.rights))

  claim rules.share_no_right(fees)

  if not fees.is_empty() { shared_right_repeats(fees[..fees.size - 1]) }
}
