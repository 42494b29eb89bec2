// Composing a stunt: the scraps that go on the bill, and the free swap of those that don't.
part of season

pub fn Season.toggle(edit self, scrap: Scrap) {
  // Until the stunt is announced, any scrap in the hand can go on the bill or come off it.
  claim if @phase is :composing and @hand.scraps.has(scrap) {
    @hand.bill.has(scrap) != old @hand.bill.has(scrap)
  }

  if @phase is :composing { @hand.toggle(scrap) }
}

pub fn Season.move(edit self, scrap: Scrap, before: Scrap?) {
  if @phase is :composing { @hand.move(scrap, before) }
}

pub fn Season.clear_bill(edit self) {
  if @phase is :composing { @hand.clear_bill() }
}

pub fn Season.use_free_swap(edit self) {
  // A show has one free swap, before the stunt is announced, and it needs a scrap off the bill.
  claim if old @phase is :composing and old @has_free_swap and has_unused_scrap(old self) {
    not @has_free_swap and @phase is :composing
  } else {
    identical(self, old self)
  }

  claim draws_only_for(@seed, @shows.size, [:free_swap, :stocking])

  if @phase is not :composing or not @has_free_swap or @hand.is_all_on_bill() { return }

  // The pedlar's boasts depend on the hand, which is about to change.
  @write_down_stock()
  var rng = generator(@seed, @shows.size, :free_swap)
  @hand.replace_unused(edit rng)
  @has_free_swap = false
}

spec fn has_unused_scrap(season: Season) -> Bool {
  any scrap in season.hand.scraps { not season.hand.bill.has(scrap) }
}
