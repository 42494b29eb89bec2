# Announce Your Own Stunt

This is a dice game for one player, in which you make up your own bets. You run a flea circus, and your five fleas are dice. You join scraps of boasting into a stunt, and the ringmaster prices it by its true odds. Then you roll, and nudge the fleas with training cards that he doesn't know about. The art is to find a stunt that's rare by his count and easy with your cards, and so pay the rent in four towns.

It's a page of HTML and SVG with no server, written in Stet. Stet's pages are experimental, and this one has only been tried in Chromium.

## Play a show

Run this in the project's folder, and open http://127.0.0.1:8080.

    stet run --watch

You're dealt eight scraps, and start with the cards Hop and Somersault up your sleeve. Hands and throws are random, so yours will differ, but here is how one first show went.

1. **Boast.** The hand has *Red shows a 6* and *all five are different*. Click both, and they go on the bill, which reads "Red shows a 6, and all five are different!"
2. **Get a price.** The ringmaster counts 120 of the 7,776 rolls that would do it. That's 1 in 64.8, so he offers 648 crowns. The bill also says "19% with your cards", which he can't see.
3. **Roll.** Click "Announce it!" Red, Blue, Gold, Green and Violet land on 5, 2, 1, 3 and 4. They're all different, but Red is one short.
4. **Cheat a little.** Click Hop, which makes one flea go up by 1, and then click Red. It now shows a 6.
5. **Hear the verdict.** Click "Take a bow!", and the bill says "You win 648 crowns". That pays Itchfield's rent of 100, and leaves 548 in your purse. Hop is used up, and you pick a new card for the next show.

## What's proved, in short

It's proved that the prize comes from counting every roll without your cards, that impossible stunts are refused, and that equivalent boasts get the same price. It's also proved that the stunt you announced is the one that's judged, and that the cards, the rent and the purse keep their rules. It's only tested that the English means what's judged, that the dice are fair, and that the hints are right. Nearly all that the page shows, does and saves is only tested too. [The full lists](#whats-proved-and-whats-tested) come after the rules.

## The rules

### A show

- **Boasts side by side must all come true.** *Not* reverses the next boast, *or* joins its two neighbors, and *twice in a row* or *within two tries* covers the whole sentence.
- **Each show has one free swap,** of the scraps that you aren't using. While all eight are on the bill there's nothing to swap, and the swap is kept.
- **The prize is ten crowns times the odds,** rounded down, and the printed odds are rounded down too. A sure thing isn't refused, but pays only ten crowns.
- **A map of all 7,776 rolls** shows in gold the ones that the ringmaster counts, and in green the ones that your unplayed cards could save.
- **Cards are used up only on a roll that comes true.** You can take a nudge back, or ask the trainer for a hint.
- **You hold up to three cards,** and are offered two lessons after each show. With a full sleeve, you give up a card for one, free, or skip them. Only a full sleeve can skip.

### A season

- **There are three shows in each of four towns.** Each town's rent has to be won in that town, or the season ends.
- **Every crown won in a town beyond its rent goes into your purse,** and an offer says how much of its prize would. The purse starts each season empty, travels from town to town, and can't pay rent.
- **Your five rarest feats go on the season poster,** which you can save as an SVG file. Only the current season's poster is kept, and the page warns of that before it starts a new season.
- **The record is the best takings of any earlier season** in this browser, even an abandoned one. A season's takings are all that it has won.
- **Spending never reduces** what a town has won, the takings, the record or the poster.

### Padding

A *part* is what stands between the sentence's "and"s: one boast with any *not*, or a whole "either … or …". It's *padding* if just the same rolls would land the stunt without it, so that the prize would be the same too.

- **Padding is left out wherever the sentence is shown:** on the bill, in the cart, in the checklist and on the poster.
- **Parts are judged from the last to the first,** each against those still left. At least one stays, and those that stay keep their order. *Twice in a row* and *within two tries* always stay.
- **A part that can change the verdict is shown, with no mark,** even if the rounded prize is the same without it. "Red beats Blue, and no four are alike!" pays 24 crowns, as "Red beats Blue!" does, but 6, 1, 1, 1, 1 flops it.
- **While you compose, padding's scraps are marked "adds nothing".** They're still on the bill, so they can be dragged or removed, a swap leaves them alone, and they're replaced after the show.
- **A refused sentence is shown whole.** Neither it nor gibberish gets marks.

### The pedlar

You spend your purse at her cart, which can be opened while you compose, in every show, and shuts when the stunt is announced. She sells each of these at most once in a show, and gives no refunds.

| Her price in crowns | Itchfield | Nippenham | Scratchby | The Palace |
|-|-|-|-|-|
| Each of three training cards | 30 | 120 | 360 | 900 |
| Each of two boasts | 10 | 40 | 120 | 300 |
| A second swap | 10 | 40 | 120 | 300 |
| A fourth pocket | 100 | 400 | 1,200 | 3,000 |

- **Her cards and boasts** are drawn for each show, all different, from those that you didn't hold when it began. Swapping, buying and reloading don't change them.
- **A card** goes up your sleeve. If that's full, you choose one to give up, or cancel. Before you pay, she shows what "with your cards" would become, if there's an offer. With a full sleeve those chances come after Buy, and a card that you can afford says so.
- **A boast** replaces a boast of your choice, which comes off the bill. The new one starts off the bill.
- **The second swap** is on sale once the free one is used, and happens at once. She won't sell it while all eight scraps are on the bill.
- **The pocket** is sold once in a season, and gives the sleeve room for four until the season ends.
- **You can't buy what you hold or can't afford.** She says which, and how many crowns you're short.
- **A double click pays once,** and a tab that has missed another's save buys nothing.
- **No purchase changes a throw,** or the prize for any sentence.

### Screens

- **With forced colors,** dark or light, a landed show's lamp is a disc, a flop's is a cross, and an unplayed one's is a ring. The map and its key keep their gold and green.
- **Down to 305 pixels wide,** which is 400% zoom in a window of 1,280, the page doesn't scroll sideways. All twelve lamps show whole, and so do the current town's name and winnings.

### Saves

- **The season, with its purchases, is kept in the browser from your first move,** and a reload doesn't give a new throw. Before that move a reload deals another hand, as New season does.
- **Killing the browser takes back no move that's two seconds old,** nor the record. A later move may be lost. What the crash took comes back a moment after the page opens, and a move made in that moment is dropped.
- **That rests on a copy in IndexedDB.** A crash can still take back about a minute of moves if the browser refuses that copy, which the page doesn't report. It can also take back a move if the tab was closed in the instant after it, and not opened again.
- **If the browser can't save,** the game says so and plays on. A reload then goes back to the last save, with the same throws to come.
- **If a saved season can't be read,** the page starts a new one, and says so at the top of the window until the first move. The record is kept. A tab that already has the season plays on in it, and its next move mends the save.
- **A season or a record from an earlier version of the page opens as it was,** with the same throws to come, and the next move carries it over. If that season was kept where a crash could take it, it's ignored from then on, even if the page that saved it is still open and plays on.
- **Today's rules apply to an earlier version's season.** Its padding is left out, and if it has no purse, it gets the one that its shows have earned. If such a season has used this show's swap, the pedlar's boasts are drawn from those that it doesn't hold now, since the earlier hand wasn't kept.

## What's proved, and what's tested

### Proved

`stet prove` proves these, for every stunt and every roll. They're about the rules in site/src/rules, and not the page around them, and they say nothing of a call that panics.

The price:

- **The prize comes from counting every roll.** A stunt may take two rolls, so its odds come from trying every first roll with every second, once each. The prize is the base prize times the odds, rounded down, and a harder stunt never pays less. That the base prize is ten crowns is only tested.
- **Training cards aren't priced.** The price depends on the stunt alone, so no purchase changes it, and playing a card changes neither the stunt nor its price.
- **Impossible stunts are refused,** and any other sentence gets an offer that can be announced.
- **Equivalent boasts get the same price.** That's any two stunts which are landed by the same rolls, however they're put.

The verdict:

- **Any scrap in your hand can go on the bill or come off it,** until the stunt is announced. Dragging and clearing are only tested.
- **The stunt is just what the bill spells,** with no boast, *not* or *or* added, dropped or moved, and with the bill's count of tries. A bill is turned away as gibberish only if it breaks the grammar.
- **The stunt that's announced is the one that's judged,** by the same function that priced it, on the dice as they lie after any nudges. No move can reword or withdraw it. That this function agrees with the English is only tested. A player can still get out of a stunt by starting a new season, or by losing the move to a failed save or a crash, as [Saves](#saves) describes.
- **Presenting always moves the show on.** A second roll is for the same sentence and prize, and is skipped only when it couldn't change the verdict. A finished show keeps the rolls that were shown, and earlier shows never change.
- **Each roll is a throw of its own.** It depends only on the season's seed, the show's number and whether it's the first roll or the second, so nothing that's announced, swapped, bought or played can change it. Each throw has its own stream of random numbers, which nothing else in the season draws from. That those streams behave like fair, independent dice is only tested.

Padding:

- **Leaving out padding changes no verdict and no prize.** What's left is landed by just the same rolls as the whole bill, and has the odds that were offered.
- **Just the padding is left out,** by the rules [above](#padding) for which parts stay, and in what order. A refused stunt is left whole.

The cards:

- **A card can be played if it's up your sleeve,** hasn't been played on this roll, and would change the roll while leaving every flea between 1 and 6. Otherwise nothing happens.
- **Each trick moves the fleas by its own rule,** from where the earlier nudges left them, and moves no others. That the words on the card give that rule is only tested.
- **Take back undoes the last nudge,** and no other.
- **A card is used up only by a roll that it was played on and that came true.** Every other card stays, unless you give it up for a new one.
- **The only ways to gain a card** are a lesson that was on offer and a purchase. A full sleeve gives up the card that you chose, and any other gives up nothing. It never holds more than three, or four with the pocket.

The season:

- **There's one free swap in each show,** before the stunt is announced, and it leaves the bill alone. No swap, free or bought, is used up while every scrap is on the bill. Each show starts with an empty bill. That either swap brings new scraps is only tested.
- **A landing wins the prize that was offered,** and a flop wins nothing.
- **You're run out of a town just when its three shows are over and haven't won its rent,** and paying the last town's is a triumph. A season that has ended takes no more moves, and any other can go on to its next show. Which town you're said to be in, and which ending is announced, are only tested.
- **The poster's feats are the rarest that were landed,** as many as it has room for, and rarest first. That it has room for five is only tested.

The purse and the pedlar:

- **The purse is always what was won beyond the rents, less what was spent,** and is never negative. A season starts with it empty, and a prize adds just what's left of it after the rent that's still owed.
- **Only a purchase costs anything, and nothing is refunded.** It changes none of the season's shows, from which the rents, the takings, the record and the poster are worked out.
- **She sells just what's on her cart, unsold in this show, not held and affordable,** once you've chosen any card or boast that has to be given up for it. The second swap also needs the free one to be used, and a scrap that's off the bill. Any other attempt changes nothing, and when she says that you're short, it's by just that much.
- **Each payment brings just what was bought,** for the listed price. The rest of the sleeve, the hand and the bill stay as they were. That the list has the prices above, and that the right town's is used, are only tested.
- **Nothing can be bought except while composing,** so never between announcing a stunt and its verdict.
- **Her cards and boasts weren't held when the show began,** and no pick, swap or purchase changes them. That she has three cards and two boasts, all different, is only tested.

Two proofs are about the page, in game.stet and app.stet, and rest on Stet's experimental model of pages:

- **Starting a new season draws a fresh random seed.** That the page then plays that season is only tested.
- **No button starts a new season until the player has said yes to a question.** That a yes ends only the season that it was asked about, and does nothing if another tab has moved on, is only tested.

### Only tested

- **That the English means what's judged.** The tests have a heckler, who reads only the printed sentence and shares no code with the rules. He agrees with them about every boast in the deck, and its denial, on all 7,776 rolls, and about generated sentences. Through the page, he checks every price and verdict of one season, and the verdicts of two dozen stunts of two rolls.
- **That the heckler would leave out the same parts,** on 60 dealt bills.
- **That the dice are fair,** by a rough count of 3,000 throws, and of how often stunts of two rolls land.
- **The deal and the lessons:** that a hand has six boasts and two twists with no repeats, that the whole deck gets dealt, and that there are two lessons to choose from, even for a full sleeve.
- **That old saves open as they did.** The tests have four that earlier versions wrote, and all 24 throws of one's season. The moves that wrote the latest still write it, letter for letter.
- **That a crash takes back no more than [Saves](#saves) says.** Scripts kill a real Chromium after each kind of move but a drag, and after a minute of play. None cuts the power.
- **That a save which can't be read gets its notice,** for generated damage. The notice is an alert for screen readers, but no test listens to one.
- **The purse against a plain model,** through generated shopping in three towns.
- **The size of each rent, a season's total takings, and the record.**
- **The chance "with your cards", and the hints.** The chance assumes the best play. It's compared with a plain search for two cards, and with cases worked out by hand for up to four. A player who follows the hints lands just that often, which is counted over every roll for two dozen stunts with three cards, and three stunts with four. The hints use the fewest cards, unless others would leave more hope for the second roll of *twice in a row*.
- **That ten times the printed odds is the prize,** for every price that can be offered. Odds of 1 in 100 and longer leave out the prize's last digit.
- **That a tab which has missed another's save makes no move and buys nothing.** Its click only brings it up to date, so nobody announces or presents what they haven't seen.
- **That lamps, icons and other small marks show in forced colors,** by their pixels in Chromium's dark and light schemes.
- **All that the page shows and does,** such as that each button makes the right move, that the right words and figures are shown, and that a reload brings back the same season. That includes the pedlar's figures for each card, two tabs, double clicks, the keyboard and a phone's screen. No test listens to the sound or watches the animation.

### Checked as it runs

A saved season is checked when it's read: each price is counted again, each card that's in play has to be up the sleeve, and the purse can't be overdrawn. One that fails gives way to a new season, with a notice. That doesn't stop a cheat, since the dice and the seed are in the browser's storage, where someone could change them or foresee the throws.

## The code

    stet prove           # proves the claims
    stet test --scripts  # runs the tests, and site/test's scripts, which need Python 3 and Chromium
    stet release         # writes the site to site/dist

| In site/src | What it has |
|-|-|
| rules/dice, boasts, stunt | Rolls, what can be said of them, and the verdict |
| rules/scraps, wording, figures | The grammar, the English, and how numbers are written. scraps_proofs has the grammar as the claims state it |
| rules/odds, quote | The ringmaster's count and his offer, with lemmas in odds_proofs |
| rules/padding | Which parts are left out of the sentence that's shown. An offer, and so a save, keeps every part |
| rules/training, playbook | The cards, and which rolls they can save |
| rules/deck, hand, act, tour, feats, pedlar | The deal, the hand, one show, the towns and their rents, the poster's feats, and the pedlar's wares and prices |
| rules/season | A season's type, and the claims that every move keeps |
| rules/season/ | Its moves, by subject: bill, sales, performance, lessons, sleeve and chance |
| game, saves | The season on show and its moves, and how it and the record are kept in the browser |
| aiming, shopping, starting_over | Playing a card, a visit to the cart, and the question before a new season |
| patter, sales_patter, band, roll_map, typesetting | The ringmaster's lines and the pedlar's, the sound, and the layout of the map and the poster |
| app, views/ | What's drawn, with each view's styles beside it. The colors and styles that views share are in site/style.css |

| Tests in site/src | What they cover |
|-|-|
| rules/*.tests | Each covers the rules of the same name, and buying covers the season's sales |
| composing, padded_bills, counting | The bill, its padding, and the map with its odds |
| performing, nudging, patter, lessons | The throw and the verdict, the cards and the hints, the ringmaster's lines, and the lessons |
| touring, purse, shopping, poster, starting_over | The rents and the record, the purse, the cart, the poster, and a new season |
| saving, old_saves, unreadable_saves, stale_tabs | Where saves go, earlier versions' saves, damaged ones, and tabs that miss one |
| narrow_screens | Phones and 400% zoom |
| playing | Whole sessions, and the show at the top of this file |
| roll_map, typesetting | The layout of the map and the poster |
| rules/staging, rules/heckler, visitor, stored | These are helpers, which stage a season, judge the English, work the page, and read or write its saves |

| Scripts in site | What they do in a real Chromium |
|-|-|
| test/crash.py, crash_after_each_move.py | They kill it, and check what comes back |
| test/high_contrast.py, high_contrast_marks.py | They force its colors, and check the pixels |
| test/support/ | These helpers drive it |
| slow/steady_play.py | It's killed after a minute of play. Run this by hand, as the top of the file says |

The spec functions, the heckler and the tests' plain models repeat the rules on purpose. Never merge one with the code that it checks, since one slip would then change both.

Of Stet's parts, it uses the look, icons, dialogs, and extra/sortable for the bill. It leaves tooltips, since a scrap's fine print has to show on a touch screen too, and toasts, since the ringmaster gives the news, and the notice of an unreadable save has to stay until the first move. It leaves shortcuts, since Escape is the only key of its own, and extra/data_table, since the poster is a picture and the cart is seven buttons, with nothing to sort or filter.
