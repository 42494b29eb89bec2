// The saves, the throws and the deals here were all written down from earlier versions of the page.
import test_tabs { BrowserTab, css, role, wait }
import ./rules/dice { Face }
import ./rules/season { Season }
import ./rules/staging { flop, four_alike, red_six, staged }
import ./stored { store_text, stored_record, stored_season, stored_text }
import ./visitor {
  click_each, finish, hand, mute, open_saved, open_with, pips, purse, read_out, record_shown,
  sleeve,
}

// This is from before there was a purse. It's in the middle of Nippenham's second show, with 498
// won in Itchfield and 648 in Nippenham.
const old_save = concat([
  `{"seed":2027,"hand":{"scraps":[{"boast":{"shows":["red",6]}},{"boast":{"beats":["red","blue"]}},`,
  `{"boast":{"matches":["red","blue"]}},{"boast":"all_different"},{"boast":{"alike":4}},`,
  `{"boast":"all_odd"},"deny","twice_in_a_row"],"bill":[{"boast":{"shows":["red",6]}}]},`,
  `"may_redraw":true,"sleeve":["hop","somersault"],"shows":[`,
  `{"offer":{"stunt":{"clauses":[{"terms":[{"boast":{"alike":4},"is_denied":false}]}],`,
  `"tries":"once"},"ways":1213056},"first":{"faces":[3,3,3,3,5]}},`,
  `{"offer":{"stunt":{"clauses":[{"terms":[{"boast":{"shows":["red",6]},"is_denied":false}]}],`,
  `"tries":"once"},"ways":10077696},"first":{"faces":[1,2,3,4,5]}},`,
  `{"offer":{"stunt":{"clauses":[{"terms":[{"boast":{"shows":["red",6]},"is_denied":false}]}],`,
  `"tries":"once"},"ways":10077696},"first":{"faces":[1,2,3,4,5]}},`,
  `{"offer":{"stunt":{"clauses":[{"terms":[{"boast":{"shows":["red",6]},"is_denied":false}]},`,
  `{"terms":[{"boast":"all_different","is_denied":false}]}],`,
  `"tries":"once"},"ways":933120},"first":{"faces":[6,1,2,3,4]}}],`,
  `"phase":{"performing":{"offer":{"stunt":{"clauses":[{"terms":[{"boast":{"shows":["red",6]},`,
  `"is_denied":false}]}],"tries":"once"},"ways":10077696},"thrown":{"faces":[3,2,4,2,5]},`,
  `"nudges":[]}}}`,
])

// The first and second throws of each of that season's shows.
const old_throws: List<([Face; 5], [Face; 5])> = [
  ([1, 4, 6, 5, 1], [3, 3, 5, 5, 1]),
  ([1, 2, 2, 5, 3], [1, 1, 2, 3, 4]),
  ([2, 3, 1, 3, 2], [5, 2, 2, 4, 4]),
  ([6, 4, 2, 4, 4], [4, 6, 1, 2, 6]),
  ([3, 2, 4, 2, 5], [6, 4, 6, 4, 1]),
  ([2, 3, 3, 4, 3], [4, 5, 3, 5, 6]),
  ([2, 4, 6, 6, 4], [1, 4, 1, 2, 6]),
  ([5, 2, 3, 1, 2], [6, 2, 3, 1, 3]),
  ([4, 1, 1, 4, 2], [3, 5, 6, 4, 5]),
  ([2, 3, 2, 4, 2], [1, 3, 5, 3, 5]),
  ([2, 1, 1, 5, 3], [1, 6, 2, 2, 6]),
  ([1, 2, 5, 1, 4], [5, 5, 5, 4, 6]),
]

fn open_old_save() -> BrowserTab {
  tab = open_saved(old_save.utf8_lossy(), :earlier_page)
  mute(tab)
  tab
}

test "a seed gives the throws that it always gave, in every show" {
  for played, (first, second) in old_throws {
    var season =
      staged(seed: 2027, twists: [:deny, :within_two_tries], shows: List.filled(played, flop()))
    for scrap in [four_alike, red_six, :within_two_tries] { season.toggle(scrap) }

    season.announce()
    expect season.phase is :performing(act) and act.thrown.faces == first
    season.present()
    expect season.phase is :performing(next) and next.thrown.faces == second
  }
}

test "an old save opens at the same roll, and goes on to the same lessons, scraps and throw"
    with test_tabs {
  tab = open_old_save()
  expect read_out(tab, "#bill h2") == "Nippenham, show 2 of 3" and pips(tab) == [3, 2, 4, 2, 5]
  expect read_out(tab, "#sleeve h2") == "Up your sleeve: 2 of 3"
  expect purse(tab) == "646 crowns"
  finish(tab, "Accept the flop")
  expect tab.texts(css(".choices b")) == ["Trapeze", "Copycat"]
  tab.click("Learn Copycat")
  expect hand(tab)[0] == "nobody shows a 3"
  tab.click("Swap unused scraps")
  expect hand(tab)[..3] == ["somebody shows a 1", "Red beats all the others", "Gold beats Blue"]
  click_each(tab, ["Gold beats Blue", "Announce it!"])
  tab.reload()
  expect pips(tab) == [2, 3, 3, 4, 3]
}

// This is from when padding was still shown. Its one show has just been landed.
const padded_save = concat([
  `{"seed":317,"hand":{"scraps":[{"boast":{"shows":["red",6]}},{"boast":{"beats":["red","blue"]}},`,
  `{"boast":{"matches":["red","blue"]}},{"boast":"all_different"},{"boast":{"alike":4}},`,
  `{"boast":"all_odd"},"deny","twice_in_a_row"],"bill":[{"boast":{"alike":4}},{"boast":"all_odd"},`,
  `{"boast":{"matches":["red","blue"]}},"deny",{"boast":{"shows":["red",6]}}]},`,
  `"may_redraw":true,"sleeve":["hop","somersault"],"shows":[{"offer":{"stunt":{"clauses":[`,
  `{"terms":[{"boast":{"alike":4},"is_denied":false}]},`,
  `{"terms":[{"boast":"all_odd","is_denied":false}]},`,
  `{"terms":[{"boast":{"matches":["red","blue"]},"is_denied":false}]},`,
  `{"terms":[{"boast":{"shows":["red",6]},"is_denied":true}]}],"tries":"once"},"ways":163296},`,
  `"first":{"faces":[3,3,3,5,3]}}],"phase":"curtain_call","sold":[],"spent":0,"has_pocket":false}`,
])

test "an old save's feat loses its padding, and keeps its odds, its takings and its purse"
    with test_tabs {
  tab = open_saved(padded_save.utf8_lossy(), :earlier_page)
  said = "At least four are alike, and all five are odd, and Red matches Blue!"
  expect read_out(tab, ".sentence") == said and purse(tab) == "3,602 crowns"
  tab.click("Poster")
  expect tab.texts(css(".feat-line")).join(" ") == said
  expect read_out(tab, ".feat-odds") == "1 in 370 · 3,702 crowns"
  expect read_out(tab, ".takings") == "3,702 crowns won in 1 show"
}

// This is from before saves outlasted a crash. Stand Tall has been bought, and Somersault played.
const nudged_save = concat([
  `{"seed":2027,"hand":{"scraps":[{"boast":{"shows":["red",6]}},{"boast":{"beats":["red","blue"]}},`,
  `{"boast":{"matches":["red","blue"]}},{"boast":"all_different"},{"boast":{"alike":4}},`,
  `{"boast":"all_odd"},"deny","twice_in_a_row"],"bill":[{"boast":{"shows":["red",6]}},`,
  `"twice_in_a_row"]},"may_redraw":true,"sleeve":["hop","somersault","stand_tall"],"shows":[`,
  `{"offer":{"stunt":{"clauses":[{"terms":[{"boast":"all_odd","is_denied":false}]}],`,
  `"tries":"once"},"ways":1889568},"first":{"faces":[1,3,5,3,1]}}],"phase":{"performing":{"offer":`,
  `{"stunt":{"clauses":[{"terms":[{"boast":{"shows":["red",6]},"is_denied":false}]}],`,
  `"tries":"twice_in_a_row"},"ways":1679616},"thrown":{"faces":[1,2,2,5,3]},`,
  `"nudges":[{"trick":"somersault","flea":"red"}]}},"stock":[{"card":"stand_tall"},{"card":"duck"},`,
  `{"card":"seesaw"},{"boast":"two_pairs"},{"boast":{"make_seven":["red","green"]}},"swap","pocket"],`,
  `"sold":[{"card":"stand_tall"}],"spent":30,"has_pocket":false}`,
])

fn open_nudged_save() -> BrowserTab {
  tab = open_saved(nudged_save.utf8_lossy(), :earlier_page, record: 648)
  mute(tab)
  tab
}

test "an old save keeps its purchase, its nudge, its hand, its throws and its record"
    with test_tabs {
  tab = open_nudged_save()
  expect tab.count(role(:alert)) == 0
  expect pips(tab) == [6, 2, 2, 5, 3] and purse(tab) == "190 crowns"
  expect tab.texts(css(".trick b")) == ["Hop", "Somersault", "Stand Tall"]
  tab.click("Take back")
  expect pips(tab) == [1, 2, 2, 5, 3] and stored_season(tab).hand.scraps == staged().hand.scraps
  click_each(tab, ["Somersault", "Red, 1", "Now do it again!"])
  wait(2s)
  expect pips(tab) == [1, 1, 2, 3, 4]
  expect record_shown(tab) == "Your record is 648 crowns."
}

test "an old save never comes back in place of a later one" with test_tabs {
  tab = open_nudged_save()
  click_each(tab, ["Poster", "New season", "Start again"])
  tab.click(css(".scrap:first-child"))
  bill = tab.texts(css(".slip"))

  // An earlier page is still open in another tab, and saves again.
  store_text(tab, old_save.utf8_lossy(), by: :earlier_page)
  expect tab.texts(css(".slip")) == bill
  tab.reload()
  expect read_out(tab, "#bill h2") == "Itchfield, show 1 of 3" and tab.texts(css(".slip")) == bill

  store_text(tab, "damaged")
  tab.reload()
  expect read_out(tab, "#bill h2") == "Itchfield, show 1 of 3"
}

test "the record is the better of the old one and any since" with test_tabs {
  old_record = each(100, 648)
  tab = open_saved(nudged_save.utf8_lossy(), :earlier_page, record: old_record)
  click_each(tab, ["Poster", "New season", "Start again"])
  expect record_shown(tab) == "Your record is {max(old_record, 320)} crowns."
}

test "the first move takes an old record to where a crash can't reach it" with test_tabs {
  tab = open_nudged_save()
  tab.click("Take back")
  expect stored_record(tab) == "648"
}

test "a tab that has missed an earlier page's save only catches up" with test_tabs {
  tab = open_nudged_save()
  store_text(tab, old_save.utf8_lossy(), by: :earlier_page, is_heard: false)
  tab.click("Take back")
  expect read_out(tab, "#bill h2") == "Nippenham, show 2 of 3"
  expect stored_text(tab) is none
}

// This has Trapeze, the free swap and the second swap, each under the name that saves give it.
const swapped_save = concat([
  `{"seed":310,"hand":{"scraps":[{"boast":{"total_at_least":18}},`,
  `{"boast":{"beats":["violet","gold"]}},{"boast":{"alike":2}},{"boast":"all_even"},`,
  `{"boast":{"beats_all":"violet"}},{"boast":{"someone_shows":4}},"twice_in_a_row","deny"],`,
  `"bill":[]},"may_redraw":false,"sleeve":["hop","trade"],"shows":[{"offer":{"stunt":{"clauses":[`,
  `{"terms":[{"boast":{"alike":4},"is_denied":false}]}],"tries":"once"},"ways":1213056},`,
  `"first":{"faces":[5,5,2,5,5]}}],"phase":"composing","stock":[{"card":"copycat"},`,
  `{"card":"somersault"},{"card":"seesaw"},{"boast":{"beats_all":"gold"}},`,
  `{"boast":{"beats":["blue","violet"]}},"swap","pocket"],"sold":["swap","pocket"],"spent":110,`,
  `"has_pocket":true}`,
])

test "a save keeps its Trapeze, its two swaps, its pocket and the pedlar's wares" with test_tabs {
  tab = open_saved(swapped_save.utf8_lossy(), :this_page)
  expect tab.count(role(:alert)) == 0 and read_out(tab, "#bill h2") == "Itchfield, show 2 of 3"
  expect hand(tab) == [
    "the total is at least 18",
    "Violet beats Gold",
    "at least two are alike",
    "all five are even",
    "Violet beats all the others",
    "somebody shows a 4",
    "twice in a row",
    "not",
  ]
  expect read_out(tab, "#sleeve h2") == "Up your sleeve: 2 of 4"
  expect sleeve(tab) == ["Hop", "Trapeze"]
  expect tab.is_disabled("Free swap used") and purse(tab) == "288 crowns"
  tab.click("Pedlar")
  expect tab.texts(css(".about > :first-child")) == [
    "Copycat",
    "Somersault",
    "Seesaw",
    "Gold beats all the others",
    "Blue beats Violet",
    "A second swap",
    "A fourth pocket",
  ]
  expect tab.texts(css(".buy"))
    == ["Buy for 30", "Buy for 30", "Buy for 30", "Buy for 10", "Buy for 10", "Sold", "Sold"]
}

test "the moves that wrote that save still write it, letter for letter" with test_tabs {
  tab = open_with(Season(310))
  mute(tab)
  click_each(tab, ["at least four are alike", "Announce it!"])
  wait(2s)
  click_each(tab, ["Somersault", "Blue, 2"])
  finish(tab, "Take a bow!")
  click_each(tab, ["Learn Trapeze", "Swap unused scraps", "Pedlar"])
  click_each(tab, ["Buy a second swap for 10 crowns", "Buy a fourth pocket for 100 crowns"])
  expect stored_text(tab) == swapped_save.utf8_lossy()
}
