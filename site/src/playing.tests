// Whole sessions, played by looking only at the page.
import test_tabs { BrowserTab, css, open_tab, wait }
import ./rules/heckler { heckler_agrees, heckler_count }
import ./rules/season { Season }
import ./rules/staging { staged }
import ./visitor {
  click_each, finish, follow_hints, mute, open_with, pips, purse, read_out, reopen_with, sleeve,
}

with test_tabs

// Adds boasts until the prize would pay the rent.
fn compose_a_stunt(tab: BrowserTab) {
  for boast in tab.texts(css(".scrap:not(.twist) .phrase")) {
    tab.click(boast)
    if tab.is_disabled("Announce it!") { tab.click(boast) }
    if not read_out(tab, ".outlook").ends_with("short of the rent") { return }
  }
}

// Returns what the heckler says was won.
fn play_a_show(tab: BrowserTab) -> Int {
  compose_a_stunt(tab)
  sentence = read_out(tab, ".sentence")
  price = 10 * 7776 / heckler_count(sentence)
  expect read_out(tab, ".prize") == "{price.with_commas()} crowns"
  tab.click("Announce it!")
  wait(2s)
  follow_hints(tab)
  is_landed = heckler_agrees(sentence, pips(tab), pips(tab))
  finish(tab, if is_landed { "Take a bow!" } else { "Accept the flop" })
  if is_landed { price } else { 0 }
}

test "the show in README.md goes just as it says" {
  tab = open_with(staged(seed: 12))
  mute(tab)
  click_each(tab, ["Red shows a 6", "all five are different"])
  expect read_out(tab, ".sentence") == "Red shows a 6, and all five are different!"
  expect read_out(tab, ".honest .rolls") == "120 of 7,776 rolls"
  expect read_out(tab, ".odds") == "1 in 64.8" and read_out(tab, ".prize") == "648 crowns"
  expect read_out(tab, ".true-chance") == "19% with your cards"
  tab.click("Announce it!")
  wait(2s)
  expect pips(tab) == [5, 2, 1, 3, 4]
  click_each(tab, ["Hop", "Red, 5"])
  expect pips(tab) == [6, 2, 1, 3, 4]
  finish(tab, "Take a bow!")
  expect read_out(tab, ".payout") == "You win 648 crowns" and purse(tab) == "548 crowns"
  expect sleeve(tab) == ["Somersault"] and tab.count(css(".choices button")) == 2
}

test "through a whole season, a heckler agrees with every price, every verdict and the total" {
  set_time_limit(5m)
  tab = open_with(Season(3))
  mute(tab)
  var prizes = List<Int>()
  loop {
    prizes.push(play_a_show(tab))
    if tab.is_visible("See your poster") { break }
    tab.click(
      if tab.is_visible("Skip the lessons") {
        "Skip the lessons"
      } else {
        css(".choices button:first-child")
      }
    )
  }

  landed = prizes.count(prize => prize > 0)
  expect prizes.size > 3
  expect read_out(tab, ".summary")
    == "You landed {landed} of {prizes.size} stunts, and won {prizes.sum().with_commas()} crowns."
  tab.click("See your poster")
  expect tab.count(css(".feat")) == min(5, landed)
  expect tab.texts(css(".feat-odds"))[0].ends_with("· {(prizes.max() else 0).with_commas()} crowns")
}

test "a heckler agrees with each way that a stunt of two rolls can go" {
  set_time_limit(5m)
  (tries, again, prize) =
    each(("twice in a row", "Now do it again!", 57), ("within two tries", "Try once more", 15))
  tab = open_with(staged())
  mute(tab)
  var outcomes = Set<(Int, Bool)>()
  for seed in 1..=12 {
    reopen_with(tab, staged(seed: seed, twists: [:twice_in_a_row, :within_two_tries]))
    click_each(tab, ["Red beats Blue", tries])
    sentence = read_out(tab, ".sentence")
    tab.click("Announce it!")
    wait(2s)
    var rolls: List<List<Int>> = [pips(tab)]
    if tab.is_visible(again) {
      tab.click(again)
      wait(2s)
      rolls.push(pips(tab))
    }

    expect read_out(tab, ".sentence") == sentence and read_out(tab, ".prize") == "{prize} crowns"
    is_landed = heckler_agrees(sentence, rolls[0], rolls[rolls.size - 1])
    tab.click(if is_landed { "Take a bow!" } else { "Accept the flop" })
    expect read_out(tab, ".payout")
      == if is_landed { "You win {prize} crowns" } else { "You win nothing" }
    outcomes.add((rolls.size, is_landed))
  }

  // The first roll settled some, and the second both landed and flopped.
  expect outcomes.size == 3
}

test "random clicks and reloads never break the page" {
  set_time_limit(5m)
  tab = open_tab("/")
  tab.run_random_steps(80)
  expect tab.count(css(".performer")) == 5
}
