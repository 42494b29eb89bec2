import json
import test_tabs { BrowserTab, css, open_tab, wait }
import ./rules/act { Show }
import ./rules/staging { four_alike, red_six, show_of, staged, usual_stock }
import ./rules/training { Trick }
import ./visitor { open_with, pick, purse, read_out, saved_season }

with test_tabs

fn won_498() -> Show { show_of([four_alike], [3, 3, 3, 3, 5]) }

fn with_398_to_spend(sleeve: List<Trick> = [:hop, :somersault]) -> BrowserTab {
  tab = open_with(staged(sleeve: sleeve, shows: [won_498()], stock: usual_stock))
  pick(tab, ["Sound", "at least four are alike"])
  tab
}

// The odds, the prize and the chance with cards.
fn bill(tab: BrowserTab) -> List<Text> {
  ["#bill .odds", "#bill .prize", "#bill .true-chance"].map(part => read_out(tab, part))
}

fn sleeve(tab: BrowserTab) -> List<Text> { tab.texts(css("#sleeve b")) }

test "a card is paid for once by a double click, does what she showed, and survives a reload" {
  tab = with_398_to_spend()
  expect bill(tab) == ["1 in 49.8", "498 crowns", "31% with your cards"]
  tab.click("Pedlar")
  expect read_out(tab, ".current-offer")
    == "At least four are alike! 498 crowns, 31% with your cards."
  expect read_out(tab, "#about-0 .prospect") == "100% with your cards"
  tab.double_click("Buy Copycat for 30 crowns")
  for _ in 0..2 {
    expect read_out(tab, ".cart .purse b") == "368 crowns" and read_out(tab, "#ware-0") == "Sold"
    tab.click("Close")
    expect purse(tab) == "368 crowns" and sleeve(tab) == ["Hop", "Somersault", "Copycat"]
    expect bill(tab) == ["1 in 49.8", "498 crowns", "100% with your cards"]
    expect tab.texts(css(".rent"))[0] == "Paid, won 498"
    tab.reload()
    tab.click("Pedlar")
  }
}

test "a full sleeve is shown the chance for each card that it could give up, and can cancel" {
  tab = with_398_to_spend(sleeve: [:hop, :somersault, :duck])
  expect bill(tab)[2] == "76% with your cards"
  before = saved_season(tab)
  pick(tab, ["Pedlar", "Buy Copycat for 30 crowns"])
  expect tab.texts(css(".make-way b")) == ["Hop", "Somersault", "Duck"]
  expect tab.texts(css(".make-way .prospect"))
    == [100, 91, 100].map(chance => "Without it: {chance}% with your cards")
  tab.click("Cancel")
  expect saved_season(tab) == before and read_out(tab, ".cart .purse b") == "398 crowns"
  pick(tab, ["Buy Copycat for 30 crowns", "Give up Somersault", "Close"])
  expect purse(tab) == "368 crowns" and sleeve(tab) == ["Hop", "Duck", "Copycat"]
  expect bill(tab) == ["1 in 49.8", "498 crowns", "91% with your cards"]
}

test "the cart opens with an empty purse and no offer, and she says how much is lacking" {
  tab = open_with(staged(stock: usual_stock))
  tab.click("Pedlar")
  expect tab.count(css(".prospect")) == 0
  expect read_out(tab, "#about-0 .refusal") == "You’re 30 crowns short."
  tab.press_in("Buy Copycat for 30 crowns", "enter")
  expect read_out(tab, ".patter") == "You’re 30 crowns short."
  expect saved_season(tab) == staged(stock: usual_stock)
}

test "the cart shuts when another tab announces, and doesn't open by itself in the next show" {
  tab = with_398_to_spend()
  other = open_tab("/")
  tab.click("Pedlar")
  expect tab.count(css(".cart")) == 1
  other.click("Announce it!")
  wait(2s)
  expect tab.count(css(".cart")) == 0 and not tab.is_visible("Pedlar")
  other.click(css("#present"))
  wait(1s)
  expect not tab.is_visible("Pedlar")
  other.click(css(".choices button:first-child"))
  wait(1s)
  expect tab.count(css(".cart")) == 0 and tab.is_visible("Pedlar")
}

test "a tab that has missed another's save buys nothing, even by a double click" {
  tab = with_398_to_spend()
  tab.click("Pedlar")
  var newer = saved_season(tab)
  has_announced = each(false, true)
  if has_announced { newer.announce() } else { newer.toggle(red_six) }
  tab.store(:local, "season", json.encode(newer), is_heard: false)
  tab.double_click("Buy Copycat for 30 crowns")
  expect saved_season(tab) == newer and tab.count(css(".cart")) == if has_announced { 0 } else { 1 }
}

test "a choice of what to give up lapses when another tab buys that card" {
  tab = with_398_to_spend(sleeve: [:hop, :somersault, :duck])
  other = open_tab("/")
  for each_tab in [tab, other] { pick(each_tab, ["Pedlar", "Buy Copycat for 30 crowns"]) }

  other.click("Give up Hop")
  wait(1s)
  expect tab.count(css(".make-way")) == 0 and read_out(tab, "#ware-0") == "Sold"
  expect read_out(tab, ".cart .purse b") == "368 crowns"
}
