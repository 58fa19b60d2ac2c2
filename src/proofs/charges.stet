// Why the fees that we pay come to no more than all of a license's fees.
part of charges

proof fn within_list_price(license: License, needs: [Need], components: [Component], sale: Sale) {
  claim rules.fees_for(license, needs, components, sale)
    <= rules.list_price(license, components, sale)

  prove every fee in license.fees {
    rules.cost_of_fee(fee, needs, components, sale)
      <= rules.full_cost_at(fee.price, components, sale)
  }
}
