// How a stunt is said. The sentence is made from the very value that's priced and judged.
import ./boasts { Boast, Several }
import ./scraps { Scrap }
import ./stunt { Clause, Stunt, Term }

pub fn sentence(stunt: Stunt) -> Text {
  // Every "and" is said, so nobody can mistake where an "either" ends.
  body = stunt.clauses.map(clause_words).join(", and ")
  match stunt.tries {
    :once => "{capitalized(body)}!"
    :twice_in_a_row => "Twice in a row: {body}!"
    :within_two_tries => "Within two tries: {body}!"
  }
}

pub table scrap_words(scrap: Scrap) -> Text {
  :boast(boast)     => assertion(boast)
  :deny             => "not"
  :or_else          => "or"
  :twice_in_a_row   => "twice in a row"
  :within_two_tries => "within two tries"
}

// This settles whatever a scrap's own words might leave in doubt.
pub table fine_print(scrap: Scrap) -> Str? {
  :boast(:two_pairs)                            => "two pairs, or a full house"
  :boast(:run(3))                               => "like 2 3 4, in any order"
  :boast(:run(4))                               => "like 2 3 4 5, in any order"
  :boast(:run(_))                               => "1 to 5 or 2 to 6, in any order"
  :boast(:beats(_, _)) or :boast(:beats_all(_)) => "higher, and a tie won’t do"
  :boast(_)                                     => none
  :deny                                         => "reverses the next boast"
  :or_else                                      => "goes between two boasts"
  :twice_in_a_row                               => "two rolls, both must land"
  :within_two_tries                             => "roll again if you miss"
}

fn capitalized(words: Str) -> Text {
  if words.is_empty() { "" } else { words[..1].upper_ascii() + words[1..] }
}

pub fn clause_words(clause: Clause) -> Text {
  choices = clause.terms.map(term_words).join(" or ")
  if clause.terms.size == 1 { choices } else { "either {choices} (or both)" }
}

fn term_words(term: Term) -> Text {
  if term.is_denied { denial(term.boast) } else { assertion(term.boast) }
}

table assertion(boast: Boast) -> Text {
  :all_different             => "all five are different"
  :alike(count)              => "at least {spelled(count)} are alike"
  :two_pairs                 => "two different numbers repeat"
  :run(length)               => "there is a run of {spelled(length)}"
  :all_odd                   => "all five are odd"
  :all_even                  => "all five are even"
  :all_at_least(face)        => "nobody is below {face}"
  :all_at_most(face)         => "nobody is above {face}"
  :someone_shows(face)       => "somebody shows a {face}"
  :nobody_shows(face)        => "nobody shows a {face}"
  :total_at_least(total)     => "the total is at least {total}"
  :total_at_most(total)      => "the total is at most {total}"
  :total_is(total)           => "the total is exactly {total}"
  :shows(flea, face)         => "{flea.title} shows a {face}"
  :is_odd(flea)              => "{flea.title} is odd"
  :beats(flea, rival)        => "{flea.title} beats {rival.title}"
  :matches(flea, twin)       => "{flea.title} matches {twin.title}"
  :make_seven(flea, partner) => "{flea.title} plus {partner.title} is 7"
  :beats_all(flea)           => "{flea.title} beats all the others"
}

// Each of these is the exact opposite. "Blue beats Red" wouldn't be, since it leaves out a tie.
table denial(boast: Boast) -> Text {
  :all_different             => "at least two are alike"
  :alike(count)              => "no {spelled(count)} are alike"
  :two_pairs                 => "at most one number repeats"
  :run(length)               => "there is no run of {spelled(length)}"
  :all_odd                   => "somebody is even"
  :all_even                  => "somebody is odd"
  :all_at_least(face)        => "somebody is below {face}"
  :all_at_most(face)         => "somebody is above {face}"
  :someone_shows(face)       => "nobody shows a {face}"
  :nobody_shows(face)        => "somebody shows a {face}"
  :total_at_least(total)     => "the total is under {total}"
  :total_at_most(total)      => "the total is over {total}"
  :total_is(total)           => "the total is not {total}"
  :shows(flea, face)         => "{flea.title} does not show a {face}"
  :is_odd(flea)              => "{flea.title} is even"
  :beats(flea, rival)        => "{flea.title} does not beat {rival.title}"
  :matches(flea, twin)       => "{flea.title} does not match {twin.title}"
  :make_seven(flea, partner) => "{flea.title} plus {partner.title} is not 7"
  :beats_all(flea)           => "{flea.title} does not beat all the others"
}

table spelled(count: Several) -> Str {
  2    => "two"
  3    => "three"
  4    => "four"
  else => "five"
}
