// Why the design that's left without a feature can be priced like the whole one.
part of royalties

proof fn stays_sound(design: Design, dropped: Name, smaller: Design) {
  require rules.is_sound(design) and rules.is_without(design, dropped, smaller)

  claim rules.is_sound(smaller)
}
