// The season that's being played, and the moves that the views can make in it. The part `saves`
// has the season itself, as it's read from the browser's storage.
import ./band
import ./rules/act { Act, Show }
import ./rules/dice { Roll, roll_at, roll_count }
import ./rules/pedlar { Purchase }
import ./rules/playbook { Drills, Playbook }
import ./rules/quote { Quote, quote }
import ./rules/scraps { Scrap }
import ./rules/season { Season }
import ./rules/tour { takings }
import ./rules/training { Nudge, Trick }

part saves

const seed_count = 1 << 40
const opening_pose = Roll { faces: [5, 3, 6, 2, 4] }

fn fresh_season() -> Season {
  // A new season is a new game.
  claim before Season.new(seed) {
    last Random.below(choices) returned drawn and seed == drawn and choices >= 1 << 32
  }

  claim Season.new called

  Season(Random.below(seed_count))
}

pub live act: Act? = if @season.phase is :performing(current) { current } else { none }

pub live finished_show: Show? = if @season.phase is :curtain_call {
  @season.shows.last()
} else {
  none
}

// What's still to be won of this town's rent.
pub live owed = @season.town().owed(@season.shows)

pub live purse = @season.purse()

live bill = @season.hand.bill

// Once a stunt is announced, what's shown comes from the offer that will be judged.
pub live current_quote: Quote = match @season.phase {
  :composing => quote(@bill)
  :performing(current) => :offered(current.offer)
  :curtain_call => :offered(@season.shows[@season.show_number()].offer)
}

// These are slow to work out, so each depends on no more of the season than it has to.
live sleeve = @season.sleeve
live drills = Drills(@sleeve)
pub live stunt = @current_quote.stunt()
pub live shown_stunt = @current_quote.shown_stunt()
pub live playbook: Playbook? = @stunt.map(it => Playbook(it, @drills))

// What "with your cards" would become for the current offer, if the sleeve gained this card.
pub fn ways_with(card: Trick, given_up: Trick?) -> Int? {
  :offered(offer) = @current_quote else return none
  Playbook(offer.stunt, @drills.adapted_to(@season.sleeve_with(card, given_up))).ways()
}

// The faces that flash by while the fleas are in the air. They have no bearing on the game.
var tumbling: Roll? = none

pub live is_airborne = @tumbling is not none

pub live fleas: Roll =
  @tumbling else @act?.roll() else @season.shows.last()?.last_roll() else opening_pose

// A tab can miss another's save, and its player would then announce or present what they haven't
// seen. So a move is only made in the season that's on show. If another has been saved, this tab
// just catches up, and the result is false.
fn make_move(change: pure fn(edit Season)) -> ignorable Bool {
  if catch_up() { return false }
  var moved = copy @season
  change(edit moved)
  save(moved)
  true
}

pub fn toggle(scrap: Scrap) { make_move(it => it.toggle(scrap)) }

pub fn move(scrap: Scrap, before: Scrap?) { make_move(it => it.move(scrap, before)) }

pub fn clear_bill() { make_move(it => it.clear_bill()) }

pub fn use_free_swap() { make_move(it => it.use_free_swap()) }

// Returns false if this tab had missed another's save, and so bought nothing.
pub fn buy(purchase: Purchase) -> Bool { make_move(it => it.buy(purchase)) }

pub fn announce() {
  if make_move(it => it.announce()) and @act is not none { leap() }
}

pub fn play(nudge: Nudge) {
  if make_move(it => it.play(nudge)) { band.boing() }
}

pub fn take_back() { make_move(it => it.take_back()) }

pub fn present() {
  if @is_airborne or @act is none { return }
  if not make_move(it => it.present()) { return }
  match @finished_show {
    some(show) => react(show.is_landed())
    none => leap()
  }
}

// The throw has been saved already, so a reload in midair only skips the suspense.
action leap() {
  restart if running

  band.drum_roll()
  for _ in 0..10 {
    @tumbling = roll_at(Random.below(roll_count))
    await sleep(100ms)
  }

  @tumbling = none
}

// The next choices wait until this is over, so that the second half of a double click can't land on
// one of them.
action react(is_landed: Bool) {
  restart if running

  if is_landed { band.fanfare() } else { band.sad_trombone() }
  await sleep(600ms)
}

pub live is_audience_reacting = react.running

pub fn start_next_show(lesson: Trick?, given_up: Trick?) {
  make_move(it => it.start_next_show(lesson, given_up: given_up))
}

pub fn start_new_season() {
  claim fresh_season called

  won = takings(@season.shows)
  fresh = fresh_season()
  if make_move(it => it = fresh) { raise_record(won) }
}
