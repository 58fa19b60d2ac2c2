// Why the fees that we pay come to no more than all of a license's fees.
part of charges

proof fn within_list_price(license: License, needs: [Need], components: [Component], sale: Sale) {
  claim rules.fees_for(license, needs, components, sale)
    <= rules.list_price(license, components, sale)
}
