// The grammar, as the claims in scraps.stet state it. It's written from the stunt back to its
// scraps, and shares no code with `compose`.
part of scraps

spec fn is_count(scrap: Scrap) -> Bool { scrap is :twice_in_a_row | :within_two_tries }

spec fn words_of(bill: [Scrap]) -> [Scrap] { bill.filter(scrap => not is_count(scrap)) }

// A sentence ends with a boast, "or" comes after a boast, and only a boast comes after "not".
spec fn is_sentence(words: [Scrap]) -> Bool {
  words.last() is some(:boast(_)) and every place in 0..words.size { may_stand_at(words, place) }
}

spec fn may_stand_at(words: [Scrap], place: Int) -> Bool {
  match words.get(place) {
    some(:or_else) => words.get(place - 1) is some(:boast(_))
    some(:deny) => words.get(place - 1) is not some(:deny)
    else => true
  }
}

spec fn spells(clauses: [Clause], words: [Scrap]) -> Bool {
  spelling(clauses) == words and every clause in clauses { not clause.terms.is_empty() }
}

// Clauses stand side by side.
spec fn spelling(clauses: [Clause]) -> [Scrap] {
  clauses.flat_map(clause => clause_spelling(clause.terms))
}

// A clause has "or" between its terms.
spec fn clause_spelling(terms: [Term]) -> [Scrap] {
  term = terms.last() else return []
  earlier = terms[..terms.size - 1]
  clause_spelling(earlier) + lead_in(not earlier.is_empty(), term.is_denied) + [:boast(term.boast)]
}

// What stands before a boast.
spec fn lead_in(follows_or: Bool, is_denied: Bool) -> [Scrap] {
  match (follows_or, is_denied) {
    (true, true) => [:or_else, :deny]
    (true, false) => [:or_else]
    (false, true) => [:deny]
    (false, false) => []
  }
}

proof fn scraps_of_clauses(clauses: [Clause], scrap: Scrap) {
  claim spelling(clauses).has(scrap) == any clause in clauses { calls_for(clause.terms, scrap) }

  prove every clause in clauses {
    clause_spelling(clause.terms).has(scrap) == calls_for(clause.terms, scrap)
  }
}

spec fn calls_for(terms: [Term], scrap: Scrap) -> Bool {
  match scrap {
    :boast(boast) => any term in terms { term.boast == boast }
    :deny => any term in terms { term.is_denied }
    :or_else => terms.size > 1
    else => false
  }
}
