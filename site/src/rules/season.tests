import ./staging {
  all_odd, different, flop, four_alike, red_beats_blue, red_matches_blue, red_six, show_of, staged,
  thrown, won_60,
}

const red_hops = Nudge { trick: :hop, flea: :red }

test "a season opens with Hop and Somersault up the sleeve, and nothing on the bill" (seed: Int) {
  season = Season(seed)
  expect season.sleeve == [:hop, :somersault] and season.hand.bill.is_empty()
}

test "an empty, garbled or impossible bill can't be announced" {
  var season = staged()
  for bill in [List<Scrap>(), [red_six, :deny], [different, red_matches_blue]] {
    season.clear_bill()
    for scrap in bill { season.toggle(scrap) }

    season.announce()
    expect season.phase is :composing
  }
}

test "the bill can't be changed once it's announced" {
  var season = staged()
  season.toggle(red_six)
  season.announce()
  announced = copy season
  season.toggle(different)
  season.clear_bill()
  season.use_free_swap()
  season.announce()
  expect season == announced and season.phase is :performing(_)
}

test "the free swap can be used once in each show" {
  var season = staged()
  season.use_free_swap()
  swapped = copy season
  season.use_free_swap()
  expect season == swapped and season.hand != staged().hand
}

test "the swap isn't used up when every scrap is on the bill" {
  var season = staged()
  for scrap in copy season.hand.scraps { season.toggle(scrap) }

  before = copy season
  season.use_free_swap()
  expect season == before
}

test "each show has a swap of its own" {
  var season = staged(), hands = Set<List<Scrap>>()
  for _ in 0..3 {
    expect season.has_free_swap and season.hand.bill.is_empty()
    season.toggle(copy season.hand.scraps[0])
    hands.add(season.hand.scraps)
    season.use_free_swap()
    hands.add(season.hand.scraps)
    season.announce()
    season.present()
    season.start_next_show(none)
  }

  expect season.shows.size == 3 and hands.size == 6
}

test "a new show replaces the scraps that were used, and no others" {
  var season = staged()
  for scrap in [red_beats_blue, different] { season.toggle(scrap) }

  season.announce()
  season.present()
  season.start_next_show(none)
  expect season.hand.scraps.filter(scrap => staged().hand.scraps.has(scrap))
    == [red_six, red_matches_blue, four_alike, all_odd, :deny, :twice_in_a_row]
}

test "the lessons are two different tricks that aren't held, and vary from show to show" {
  var offered = Set<Trick>()
  for played in 1..=shows_per_season {
    lessons = staged(shows: List.filled(played, flop()), phase: :curtain_call).lessons()
    expect lessons.size == 2 and lessons[0] != lessons[1]
    for trick in lessons { offered.add(trick) }
  }

  expect offered.size == 6 and not offered.has(:hop) and not offered.has(:somersault)
}

test "a card that works is used up, and one that doesn't is kept" {
  var landed = staged(phase: thrown([red_six], [5, 1, 1, 1, 1]))
  landed.play(red_hops)
  landed.present()
  expect landed.sleeve == [:somersault] and tour.takings(landed.shows) == 60

  var flopped = staged(phase: thrown([red_six], [3, 1, 1, 1, 1]))
  flopped.play(red_hops)
  flopped.present()
  expect flopped.sleeve == [:hop, :somersault] and tour.takings(flopped.shows) == 0
}

test "a card that saved the first roll is gone for the second" {
  var season = staged(phase: thrown([red_six, :twice_in_a_row], [5, 1, 1, 1, 1]))
  season.play(red_hops)
  season.present()
  season.play(Nudge { trick: :hop, flea: :blue })
  expect season.sleeve == [:somersault]
  expect season.phase is :performing(act) and act.nudges.is_empty()
}

test "a card that failed on the first try is still there for the second, at the same price" {
  var season = staged(phase: thrown([red_six, :within_two_tries], [3, 1, 1, 1, 1]))
  season.play(red_hops)
  season.present()
  expect season.sleeve == [:hop, :somersault]
  expect season.phase is :performing(act)
    and act.offer.prize() == 32
    and act.earlier == Roll { faces: [4, 1, 1, 1, 1] }
    and not act.has_played(:hop)
}

test "only a lesson that's offered can be learned, and a sleeve with room gives nothing up" {
  var season = staged(shows: [won_60()], phase: :curtain_call)
  season.start_next_show(:hop)
  expect season.phase is :curtain_call
  lesson = season.lessons()[1]
  season.start_next_show(lesson, given_up: :hop)
  expect season.phase is :curtain_call
  season.start_next_show(lesson)
  expect season.phase is :composing and season.sleeve == [:hop, :somersault, lesson]
}

test "a full sleeve has two lessons too, and must give up a card that it holds for one" {
  full = staged(sleeve: [:hop, :duck, :trapeze], shows: [won_60()], phase: :curtain_call)
  [lesson, other] = full.lessons() else panic("there aren't two lessons")
  var season = copy full
  season.start_next_show(lesson)
  season.start_next_show(lesson, given_up: other)
  expect season == full
  season.start_next_show(lesson, given_up: :duck)
  expect season.phase is :composing and season.sleeve == [:hop, :trapeze, lesson]
}

test "there's no next show after the season has ended" {
  var season = staged(shows: List.filled(3, flop()), phase: :curtain_call)
  season.start_next_show(none)
  expect season.phase is :curtain_call
}

test "the fleas are fair, and a second throw doesn't follow the first" {
  var faces = List.filled(5 * 6, 0), repeats = 0
  for seed in 0..3000 {
    season = Season(seed)
    roll = season.throw(:first_throw)
    for seat, face in roll.faces { faces[seat * 6 + face - 1] += 1 }

    if season.throw(:second_throw).faces[0] == roll.faces[0] { repeats += 1 }
  }

  // Each count should be 500, with a standard deviation of 20.
  expect faces.all(count => 420 < count < 580) and 420 < repeats < 580
}

// The rolls that are thrown for this bill, if each is presented as it lands.
fn throws(take season: Season, bill: [Scrap]) -> List<Roll> {
  for scrap in bill { season.toggle(scrap) }

  season.announce()
  var rolls = List<Roll>()
  while season.phase is :performing(act) {
    rolls.push(act.thrown)
    season.present()
  }

  rolls
}

test "every roll of a season is a fresh throw" {
  long_shot = [four_alike, red_six, :within_two_tries]
  win = show_of([four_alike, :twice_in_a_row], [6, 6, 6, 6, 6])
  var rolls = Set<Roll>()
  for played in 0..shows_per_season {
    season = staged(twists: [:deny, :within_two_tries], shows: List.filled(played, win))
    for roll in throws(season, long_shot) { rolls.add(roll) }
  }

  expect rolls.size == 2 * shows_per_season
}

test "neither the bill, a swap, the sleeve nor an earlier verdict changes a throw" (seed: Int) {
  twists: [Scrap; 2] = [:deny, :within_two_tries]
  modest = staged(seed: seed, twists: twists, shows: [won_60()])
  var bold = staged(seed: seed, twists: twists, sleeve: [], shows: [show_of([all_odd], [2; 5])])
  for scrap in [four_alike, red_matches_blue, all_odd, :deny, red_six] { bold.toggle(scrap) }

  bold.toggle(:within_two_tries)
  bold.use_free_swap()
  (one, other) = (throws(modest, [red_six, :within_two_tries]), throws(bold, []))
  expect one[0] == other[0]
  if one.size == 2 and other.size == 2 { expect one[1] == other[1] }
}

test "untrained fleas land a stunt of two rolls as often as it's priced" {
  set_time_limit(120s)
  opening = staged(twists: [:twice_in_a_row, :within_two_tries])
  var doubles = 0, retries = 0
  for seed in 0..576 {
    season = Season { ..opening, seed }
    twice = throws(season, [red_beats_blue, :twice_in_a_row])
    if twice.count(roll => roll.faces[0] > roll.faces[1]) == 2 { doubles += 1 }
    retried = throws(season, [red_beats_blue, :within_two_tries])
    if retried.any(roll => roll.faces[0] > roll.faces[1]) { retries += 1 }
  }

  // Red beats Blue 5 times in 12, so these should be 100 and 380, with standard deviations of 9 and
  // 11. If the second roll repeated the first, both would be 240.
  expect 70 < doubles < 130 and 345 < retries < 415
}

type Move = pick(u8) | free_swap | announce | play(Nudge) | take_back | present | learn(u8)

test "any moves leave a season that can be saved and read back" (seed: Int, moves: [Move; 40]) {
  set_time_limit(120s)
  var season = Season(seed)
  for move in moves {
    match move {
      :pick(place) => season.toggle(copy season.hand.scraps[place % 8])
      :free_swap => season.use_free_swap()
      :announce => season.announce()
      :play(nudge) => season.play(nudge)
      :take_back => season.take_back()
      :present => season.present()
      :learn(place) => season.start_next_show(season.lessons().get(place % 3))
    }
  }

  expect json.decode<Season>(json.encode(season)) == season
}
