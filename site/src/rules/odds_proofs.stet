// The lemmas that take a count of single rolls to a count of pairs.
part of odds

spec fn hits_among(numbers: [Int], stunt: Stunt) -> Int {
  numbers.count(number => stunt.is_true_of(roll_at(number)))
}

spec fn all_hits(stunt: Stunt) -> Int { hits_among(range_list(0, roll_count), stunt) }

spec fn after_a_hit(stunt: Stunt) -> Int {
  if stunt.tries == :twice_in_a_row { all_hits(stunt) } else { roll_count }
}

spec fn after_a_miss(stunt: Stunt) -> Int {
  if stunt.tries == :within_two_tries { all_hits(stunt) } else { 0 }
}

// All that matters about a first roll is whether it was a hit.
proof fn count_second_rolls(stunt: Stunt, first: Roll) {
  claim landings_after(stunt, first)
    == if stunt.is_true_of(first) { after_a_hit(stunt) } else { after_a_miss(stunt) }
}

proof fn count_first_rolls(stunt: Stunt, count: Int) {
  require 0 <= count <= roll_count

  spec hits = hits_among(range_list(0, count), stunt)
  claim range_list(0, count).sum(first => landings_after(stunt, roll_at(first)))
    == hits * after_a_hit(stunt) + (count - hits) * after_a_miss(stunt)

  if count > 0 {
    count_first_rolls(stunt, count - 1)
    count_second_rolls(stunt, roll_at(count - 1))
  }
}

proof fn count_pairs_from_hits(stunt: Stunt) {
  claim landings(stunt)
    == all_hits(stunt) * after_a_hit(stunt) + (roll_count - all_hits(stunt)) * after_a_miss(stunt)

  count_first_rolls(stunt, roll_count)
}

proof fn a_true_roll_is_counted(stunt: Stunt, roll: Roll) {
  claim if stunt.is_true_of(roll) { all_hits(stunt) > 0 }

  prove range_list(0, roll_count)[roll.number()] == roll.number()
}
