import ./staging {
  all_odd, different, four_alike, red_beats_blue, red_matches_blue, red_six, show_of,
}

test "the poster has the five rarest landings, and no flop" {
  shows = [
    show_of([red_beats_blue], [2, 1, 1, 1, 1]),
    show_of([red_matches_blue], [1, 1, 1, 1, 1]),
    show_of([four_alike, :twice_in_a_row], [1, 2, 3, 4, 5]),
    show_of([all_odd], [1, 1, 3, 3, 5]),
    show_of([red_six], [6, 1, 1, 1, 1]),
    show_of([red_six, :twice_in_a_row], [6, 1, 1, 1, 1]),
    show_of([different], [1, 2, 3, 4, 5]),
  ]
  expect greatest_feats(shows) == [shows[5], shows[3], shows[6], shows[1], shows[4]]
  expect greatest_feats([]).is_empty() and greatest_feats([shows[2]]).is_empty()
}

test "a rare feat that was landed twice is printed twice, ahead of easier ones" {
  rare = show_of([four_alike], [1, 1, 1, 1, 2])
  easy = [2, 3, 4, 5].map(gold => show_of([red_beats_blue], [2, 1, gold, 1, 1]))
  expect greatest_feats([rare] + easy + [rare]) == [rare, rare, easy[0], easy[1], easy[2]]
}
