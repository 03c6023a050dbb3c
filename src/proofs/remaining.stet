part of remaining

// There's just one way to list a verdict's choices.
pub proof fn the_same_cover_has_the_same_choices(one: [Remaining], other: [Remaining]) {
  require are_trade_offs(one), are_trade_offs(other)
  require every choice in one { is_within_one(choice, other) }
  require every choice in other { is_within_one(choice, one) }
  claim one == other
}
