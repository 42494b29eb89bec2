import test_tabs { BrowserTab, css, open_tab, role, wait }
import ./rules/act { Show }
import ./rules/staging {
  all_odd, different, red_beats_blue, red_six, show_of, staged, usual_stock, won_498,
}
import ./stored { store_season, stored_season }
import ./visitor {
  click_each, finish, hand, mute, open_with, purse, read_out, sleeve, with_398_to_spend,
}

with test_tabs

// The odds, the prize and the chance with cards.
fn figures(tab: BrowserTab) -> List<Text> {
  ["#bill .odds", "#bill .prize", "#bill .true-chance"].map(part => read_out(tab, part))
}

test "a card is paid for once by a double click, does what she showed, and survives a reload" {
  tab = with_398_to_spend()
  expect figures(tab) == ["1 in 49.8", "498 crowns", "31% with your cards"]
  tab.click("Pedlar")
  expect read_out(tab, ".current-offer")
    == "At least four are alike! 498 crowns, 31% with your cards."
  expect read_out(tab, "#about-0 .prospect") == "100% with your cards"
  expect tab.count(css(".assurance")) == 0
  tab.double_click("Buy Copycat for 30 crowns")
  for _ in 0..2 {
    expect read_out(tab, ".cart .purse b") == "368 crowns" and read_out(tab, "#ware-0") == "Sold"
    tab.click("Close")
    expect purse(tab) == "368 crowns" and sleeve(tab) == ["Hop", "Somersault", "Copycat"]
    expect figures(tab) == ["1 in 49.8", "498 crowns", "100% with your cards"]
    expect tab.texts(css(".rent"))[0] == "Paid, won 498"
    tab.reload()
    tab.click("Pedlar")
  }
}

test "a full sleeve is shown the chance for each card that it could give up, and can cancel" {
  tab = with_398_to_spend(sleeve: [:hop, :somersault, :duck])
  expect figures(tab)[2] == "76% with your cards"
  before = stored_season(tab)
  tab.click("Pedlar")
  expect tab.count(css(".assurance")) == 3
  tab.click("Buy Copycat for 30 crowns")
  expect tab.texts(css(".make-way b")) == ["Hop", "Somersault", "Duck"]
  expect tab.texts(css(".make-way .prospect"))
    == [100, 91, 100].map(chance => "Give it up: {chance}% with your cards")
  tab.click("Cancel")
  expect stored_season(tab) == before and read_out(tab, ".cart .purse b") == "398 crowns"
  click_each(tab, ["Buy Copycat for 30 crowns", "Give up Somersault", "Close"])
  expect purse(tab) == "368 crowns" and sleeve(tab) == ["Hop", "Duck", "Copycat"]
  expect figures(tab) == ["1 in 49.8", "498 crowns", "91% with your cards"]
}

test "with a full sleeve, a card says that Buy shows the chances first, just where it does" {
  (shows, scraps, does_show) = each<(List<Show>, List<Str>, Bool)>(
    ([won_498()], ["Red shows a 6"], true),
    ([won_498()], [], false),
    ([won_498()], ["Red shows a 6", "all five are odd"], false),
    ([], ["Red shows a 6"], false),
  )
  tab = open_with(staged(sleeve: [:hop, :somersault, :duck], shows: shows, stock: usual_stock))
  click_each(tab, scraps + ["Pedlar"])
  before = stored_season(tab)
  expect read_out(tab, "#about-0 .prospect") == "You’d give up a card for it."
  expect tab.has_text(css("#about-0"), "Buy shows the chances before you pay.") == does_show
  tab.press_in("Buy Copycat for 30 crowns", "enter")
  expect tab.count(css(".make-way .prospect")) == if does_show { 3 } else { 0 }
  expect stored_season(tab) == before
}

test "the cart opens with an empty purse and no offer, and she says how much is lacking" {
  tab = open_with(staged(stock: usual_stock))
  tab.click("Pedlar")
  expect tab.count(css(".prospect")) == 0
  expect read_out(tab, "#about-0 .refusal") == "You’re 30 crowns short."
  tab.press_in("Buy Copycat for 30 crowns", "enter")
  expect read_out(tab, ".patter") == "You’re 30 crowns short."
  expect stored_season(tab) == staged(stock: usual_stock)
}

test "she answers a swap of nothing, a boast, a change of mind and a sale" {
  tab = with_398_to_spend()
  click_each(tab, ["Swap unused scraps", "Remove at least four are alike"])
  for scrap in hand(tab) { tab.click(scrap) }

  tab.click("Pedlar")
  tab.press_in("Buy a second swap for 10 crowns", "enter")
  expect read_out(tab, ".patter") == "Take a scrap off the bill first."
  tab.click("Buy there is a run of four for 10 crowns")
  expect read_out(tab, ".patter")
    == "Something will have to make way for it. You don’t pay until you choose."
  tab.click("Cancel")
  expect read_out(tab, ".patter") == "Looking’s free, dearie."
  expect read_out(tab, ".cart .purse b") == "398 crowns"
  tab.click("Buy Copycat for 30 crowns")
  expect read_out(tab, ".patter") == "Copycat it is. Up your sleeve with it, quick!"
  expect read_out(tab, ".cart .purse b") == "368 crowns"
}

test "the cart shuts when another tab announces, and doesn't open by itself in the next show" {
  tab = with_398_to_spend()
  other = open_tab("/")
  tab.click("Pedlar")
  expect tab.count(css(".cart")) == 1
  other.click("Announce it!")
  wait(2s)
  expect tab.count(css(".cart")) == 0 and not tab.is_visible("Pedlar")
  other.click(css("#present"))
  wait(1s)
  expect not tab.is_visible("Pedlar")
  other.click(css(".choices button:first-child"))
  wait(1s)
  expect tab.count(css(".cart")) == 0 and tab.is_visible("Pedlar")
}

test "a tab that has missed another's save buys nothing, even by a double click" {
  set_time_limit(120s)
  tab = with_398_to_spend()
  tab.click("Pedlar")
  var newer = stored_season(tab)
  has_announced = each(false, true)
  if has_announced { newer.announce() } else { newer.toggle(red_six) }
  store_season(tab, newer, is_heard: false)
  tab.double_click("Buy Copycat for 30 crowns")
  expect stored_season(tab) == newer
    and tab.count(css(".cart")) == if has_announced { 0 } else { 1 }
}

test "a choice of what to give up lapses when another tab buys that card" {
  tab = with_398_to_spend(sleeve: [:hop, :somersault, :duck])
  other = open_tab("/")
  for each_tab in [tab, other] {
    click_each(each_tab, ["Pedlar", "Buy Copycat for 30 crowns"])
  }

  other.click("Give up Hop")
  wait(1s)
  expect tab.count(css(".make-way")) == 0 and read_out(tab, "#ware-0") == "Sold"
  expect read_out(tab, ".cart .purse b") == "368 crowns"
}

test "the pocket makes room for a fourth card, is sold once, and lasts until the season ends" {
  won_320 = show_of([all_odd], [1, 3, 5, 1, 3])
  tab = open_with(staged(sleeve: [:hop, :somersault, :duck], shows: [won_320], stock: usual_stock))
  mute(tab)
  tab.click("all five are odd")
  expect purse(tab) == "220 crowns" and figures(tab)[1..] == ["320 crowns", "80% with your cards"]
  click_each(tab, ["Pedlar", "Buy a fourth pocket for 100 crowns"])
  expect read_out(tab, "#about-1 .prospect") == "97% with your cards"
  click_each(tab, ["Buy Play Dead for 30 crowns", "Close"])
  tab.reload()
  expect purse(tab) == "90 crowns" and read_out(tab, "#sleeve h2") == "Up your sleeve: 4 of 4"
  expect figures(tab)[1..] == ["320 crowns", "97% with your cards"]

  tab.click("Announce it!")
  wait(2s)
  finish(tab, css("#present"))
  click_each(tab, ["Skip the lessons", "Pedlar"])
  expect read_out(tab, "#about-6 .refusal") == "You already hold that."
  click_each(tab, ["Close", "Poster", "New season", "Start again"])
  expect purse(tab) == "0 crowns" and read_out(tab, "#sleeve h2") == "Up your sleeve: 2 of 3"
}

test "with the pocket, a fourth card can be learned with nothing given up" {
  tab = with_398_to_spend(sleeve: [:hop, :somersault, :duck])
  click_each(tab, ["Pedlar", "Buy a fourth pocket for 100 crowns", "Close", "Announce it!"])
  wait(2s)
  finish(tab, "Take a bow!")
  tab.click(css(".choices button:first-child"))
  expect read_out(tab, "#sleeve h2") == "Up your sleeve: 4 of 4"
}

fn in_nippenham_with_92() -> BrowserTab {
  shows = [red_six, different, red_beats_blue].map(boast => show_of([boast], [6, 1, 2, 3, 4]))
  tab = open_with(staged(shows: shows, stock: usual_stock))
  click_each(tab, ["Red shows a 6", "all five are different"])
  tab
}

test "a boast replaces the one that's chosen, which comes off the bill" {
  tab = in_nippenham_with_92()
  expect read_out(tab, ".prize") == "648 crowns"
  before = stored_season(tab)
  tab.click("Pedlar")
  expect tab.texts(css(".buy")) == [120, 120, 120, 40, 40, 40, 400].map(cost => "Buy for {cost}")
  expect read_out(tab, "#about-0 .refusal") == "You’re 28 crowns short."
  tab.click("Buy there is a run of four for 40 crowns")
  expect tab.texts(css(".old-boast span")) == tab.texts(css(".scrap:not(.twist) .phrase"))
  tab.click("Cancel")
  expect stored_season(tab) == before
  click_each(tab, ["Buy there is a run of four for 40 crowns", "Replace Red shows a 6", "Close"])
  expect purse(tab) == "52 crowns"
  expect tab.count(css(".scrap:not(.twist)")) == 6 and tab.count(css(".scrap.twist")) == 2
  expect read_out(tab, ".sentence") == "All five are different!"
  expect read_out(tab, ".prize") == "108 crowns" and not tab.is_visible("Red shows a 6")
  tab.click("there is a run of four")
  expect read_out(tab, ".sentence") == "All five are different, and there is a run of four!"
}

test "the second swap is on sale once the free one is used, and there's no third" {
  tab = in_nippenham_with_92()
  click_each(tab, ["Pedlar", "Buy there is a run of four for 40 crowns", "Replace Red shows a 6"])
  tab.press_in("Buy a second swap for 40 crowns", "enter")
  expect read_out(tab, ".patter") == "Use your free swap first."
  tab.click("Close")
  tab.double_click("Swap unused scraps")
  expect purse(tab) == "52 crowns"
  swapped = hand(tab)
  click_each(tab, ["Pedlar", "Buy a second swap for 40 crowns"])
  expect read_out(tab, "#ware-5") == "Sold"
  tab.click("Close")
  expect purse(tab) == "12 crowns" and read_out(tab, ".sentence") == "All five are different!"
  expect hand(tab).filter(scrap => swapped.has(scrap)) == ["all five are different"]
}

test "a boast that a swap has dealt can't be bought from her while it's held" {
  var swapped = staged(shows: [won_498()])
  swapped.use_free_swap()
  :boast(dealt) = swapped.hand.scraps[0] else panic("a hand begins with a boast")
  var stock = usual_stock
  stock[3] = :boast(dealt)
  tab = open_with(staged(shows: [won_498()], stock: stock))
  click_each(tab, ["Swap unused scraps", "Pedlar"])
  tab.press_in(css("#ware-3"), "enter")
  expect read_out(tab, ".patter") == "You already hold that."
  tab.click("Buy a second swap for 10 crowns")
  expect tab.attribute(css("#ware-3"), "aria-disabled") == "false"
}

test "the cart works by keyboard alone, and Escape backs out one step at a time" {
  tab = with_398_to_spend(sleeve: [:hop, :somersault, :duck])
  tab.press_in("Pedlar", "enter")
  expect tab.is_focused("Close") and tab.is_visible(role(:img, "The pedlar and her cart"))
  for key in ["tab", "enter", "enter"] { tab.press(key) }

  // The second Enter paid for nothing.
  expect tab.is_focused(css("#make-way")) and read_out(tab, ".cart .purse b") == "398 crowns"
  tab.press("escape")
  expect tab.is_focused("Buy Copycat for 30 crowns")
  for key in ["enter", "tab", "tab", "space"] { tab.press(key) }

  expect tab.is_focused("Buy Copycat for 30 crowns") and read_out(tab, "#ware-0") == "Sold"
  tab.press("escape")
  expect tab.is_focused("Pedlar") and sleeve(tab) == ["Hop", "Duck", "Copycat"]
}

test "random clicks and reloads with a full purse never break the page" {
  set_time_limit(5m)
  tab = with_398_to_spend(sleeve: [:hop, :somersault, :duck])
  tab.click("Pedlar")
  tab.run_random_steps(60)
  expect tab.count(css(".performer")) == 5
}
