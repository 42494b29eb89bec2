// A heckler hears only the English, and judges it by the pips that he sees. He shares no code with
// the rules, so tests can hold the game to its own words.

pub fn heckler_agrees(sentence: Str, first: [Int], second: [Int]) -> Bool {
  said = sentence.lower_ascii().replace("!", "")
  if said.strip_prefix("twice in a row: ") is some(body) {
    return is_so(body, first) and is_so(body, second)
  }

  if said.strip_prefix("within two tries: ") is some(body) {
    return is_so(body, first) or is_so(body, second)
  }

  is_so(said, first)
}

// How many of the 7,776 rolls he would accept, for a stunt of one roll.
pub fn heckler_count(sentence: Str) -> Int {
  var hits = 0
  for roll_number in 0..7776 {
    roll = [1, 6, 36, 216, 1296].map(place => roll_number / place % 6 + 1)
    if heckler_agrees(sentence, roll, roll) { hits += 1 }
  }

  hits
}

fn is_so(body: Str, pips: [Int]) -> Bool {
  for part in body.split_text(", and ") {
    choices = part.replace("either ", "").replace(" (or both)", "")
    if not choices.split_text(" or ").list().any(phrase => hears(phrase, pips)) { return false }
  }

  true
}

fn hears(phrase: Str, pips: [Int]) -> Bool {
  sorted = pips.sorted()
  (lowest, highest, total) = (sorted[0], sorted[4], pips.sum())
  groups = [1, 2, 3, 4, 5, 6].map(face => pips.count(pip => pip == face))
  most_alike = groups.sorted()[5]
  odd = pips.count(pip => pip % 2 == 1)
  match phrase.words().list() {
    ["all", "five", "are", "different"] => most_alike == 1
    ["at", "least", n, "are", "alike"] => most_alike >= number(n)
    ["no", n, "are", "alike"] => most_alike < number(n)
    ["two", "different", "numbers", "repeat"] => groups.sorted()[4] > 1
    ["at", "most", "one", "number", "repeats"] => groups.sorted()[4] <= 1
    ["there", "is", "a", "run", "of", n] => longest_run(groups) >= number(n)
    ["there", "is", "no", "run", "of", n] => longest_run(groups) < number(n)
    ["all", "five", "are", "odd"] => odd == 5
    ["all", "five", "are", "even"] => odd == 0
    ["somebody", "is", "odd"] => odd > 0
    ["somebody", "is", "even"] => odd < 5
    ["nobody", "is", "below", n] => lowest >= number(n)
    ["nobody", "is", "above", n] => highest <= number(n)
    ["somebody", "is", "below", n] => lowest < number(n)
    ["somebody", "is", "above", n] => highest > number(n)
    ["somebody", "shows", "a", n] => pips.has(number(n))
    ["nobody", "shows", "a", n] => not pips.has(number(n))
    ["the", "total", "is", "at", "least", n] => total >= number(n)
    ["the", "total", "is", "at", "most", n] => total <= number(n)
    ["the", "total", "is", "exactly", n] => total == number(n)
    ["the", "total", "is", "under", n] => total < number(n)
    ["the", "total", "is", "over", n] => total > number(n)
    ["the", "total", "is", "not", n] => total != number(n)
    else => hears_of_a_flea(phrase, pips)
  }
}

fn hears_of_a_flea(phrase: Str, pips: [Int]) -> Bool {
  words = phrase.words().list()
  own = pips[seat(words[0])]
  is_top = pips.count(pip => pip < own) == 4
  match words[1..] {
    ["shows", "a", n] => own == number(n)
    ["does", "not", "show", "a", n] => own != number(n)
    ["is", "odd"] => own is 1 | 3 | 5
    ["is", "even"] => own is 2 | 4 | 6
    ["beats", "all", "the", "others"] => is_top
    ["does", "not", "beat", "all", "the", "others"] => not is_top
    ["beats", other] => own > pips[seat(other)]
    ["does", "not", "beat", other] => own <= pips[seat(other)]
    ["matches", other] => own == pips[seat(other)]
    ["does", "not", "match", other] => own != pips[seat(other)]
    ["plus", other, "is", n] => own + pips[seat(other)] == number(n)
    ["plus", other, "is", "not", n] => own + pips[seat(other)] != number(n)
    else => panic("the heckler can't follow \"{phrase}\"")
  }
}

fn longest_run(groups: [Int]) -> Int {
  var longest = 0, length = 0
  for size in groups {
    length = if size > 0 { length + 1 } else { 0 }
    longest = max(longest, length)
  }

  longest
}

fn seat(name: Str) -> Int {
  ["red", "blue", "gold", "green", "violet"].find(name) else panic("no flea is called {name}")
}

fn number(word: Str) -> Int {
  word.to_int()
    else ["zero", "one", "two", "three", "four", "five"].find(word)
    else panic("{word} is no number")
}
