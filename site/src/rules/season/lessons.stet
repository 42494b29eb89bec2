// Between one show and the next: the lessons on offer, and moving on.
part of season

// After each show the fleas may learn one of these.
pub fn Season.lessons(self) -> List<Trick> {
  claim every trick in result { not @sleeve.has(trick) }
  claim draws_only_for(@seed, @shows.size, [:lessons])

  if @phase is not :curtain_call { return [] }
  var rng = generator(@seed, @shows.size, :lessons)
  rng.sample(Trick.all.filter(trick => not @sleeve.has(trick)), 2)
}

pub fn Season.start_next_show(edit self, lesson: Trick?, given_up: Trick? = none) {
  spec may_go_on = old @phase is :curtain_call and tour.ending(old @shows) is none
  spec is_on_offer = if lesson is some(trick) {
    (old self).lessons().has(trick) and is_room_made(old @sleeve, old @room(), given_up)
  } else {
    true
  }

  // Each show starts with an empty bill and a free swap of its own.
  claim if may_go_on and is_on_offer {
    @phase is :composing
      and @has_free_swap
      and @stock is none
      and @sold.is_empty()
      and @hand.bill.is_empty()
      and if lesson is some(trick) {
        has_gained(old @sleeve, @sleeve, trick, given_up)
      } else {
        @sleeve == old @sleeve
      }
  } else {
    identical(self, old self)
  }

  claim draws_only_for(@seed, @shows.size, [:lessons, :dealing])

  if @phase is not :curtain_call or @ending() is not none { return }
  if lesson is some(trick) {
    if not @lessons().has(trick) or not @makes_room(given_up) { return }
    @sleeve = @sleeve_with(trick, given_up)
  }

  var rng = generator(@seed, @shows.size, :dealing)
  @hand.replace_used(edit rng)
  @has_free_swap = true
  @stock = none
  @sold = []
  @phase = :composing
}
