# Announce Your Own Stunt

A dice game in a flea circus. You compose your own bet from scraps of boasting, such as *all five are different*, *Red beats Blue* and *twice in a row*, and the ringmaster prices it by its true odds. Then you roll, and nudge the fleas with training cards that he doesn't know about.

    stet run --watch    # serves it at http://127.0.0.1:8080
    stet release        # writes the site to site/dist

It's a page of HTML and SVG with no server, written in Stet. Stet's pages are experimental, and this one has only been tried in Chromium.

## How to play

1. **Boast.** Pick scraps to make a sentence. Boasts side by side must all come true. *Not* reverses the next boast, *or* joins its two neighbors, and *twice in a row* or *within two tries* covers the whole sentence. Once in each show, you can swap the scraps that you aren't using.
2. **Get a price.** He pays ten crowns times the odds, rounded down, so 1 in 6 pays 60. A map of all 7,776 rolls shows in gold the ones that he counts, and in green the ones that your cards could save.
3. **Roll, and cheat a little.** Pick a card and then a flea. You can take a nudge back, or ask the trainer for a hint. Cards are used up only on a roll that comes true. You hold up to three, and learn one after each show if there's room.
4. **Pay the rent.** There are three shows in each of four towns. Each town's rent has to be won in that town, or the season ends.

Your five rarest feats go on the season poster, which you can save as an SVG file. The season is kept in the browser, and a reload doesn't give a new throw. A sure thing isn't refused, but pays only ten crowns.

## The rules that it keeps

`stet prove` proves these, for every stunt and every roll. They're about the code in site/src/rules, and say nothing of a call that panics.

- **The prize comes from counting every roll.** A stunt's odds are the share of all pairs of rolls that land it, with each roll counted once. Pairs are counted so that stunts of one roll and of two are on the same scale. The prize is the fair one, less under a crown, and a harder stunt never pays less.
- **Training cards aren't priced.** The price depends on the stunt alone, and playing a card changes neither the stunt nor its price.
- **Impossible stunts are refused,** and any other sentence gets an offer that can be announced.
- **Equivalent boasts get the same price.** That's any two stunts which are landed by the same rolls, however they're put.
- **The stunt that's announced is the one that's judged,** by the same function that priced it, on the dice as they lie after any nudges. A second roll is skipped only when it couldn't change the verdict.
- **A card has to be up your sleeve,** is played at most once on a roll, moves only the fleas that it's played on, and is gone after a roll that it made true.
- **The poster's feats are the rarest that were landed,** up to five, and rarest first.

These are only tested.

- **That the English means what's judged.** The tests have a heckler, who reads only the printed sentence and shares no code with the rules. He agrees with them about every boast in the deck, and its denial, on all 7,776 rolls, and about generated sentences. He also checks every price and verdict of one season that's played through the page.
- **How scraps are joined into a sentence,** where the nudges leave the fleas, and the deal.
- **The takings, the rents and the end of a season.**
- **The chance "with your cards", and the hints.** The chance assumes the best play, and is compared with cases worked out by hand. The hints are compared with a plain search, and use the fewest cards, which isn't always the best play for a second roll.
- **That the dice are fair,** by a rough count of 3,000 throws.
- **All that the page shows and does,** including reloads, two tabs, double clicks and a phone's screen. No test listens to the sound or watches the animation.

The season's seed is in the browser's storage, so someone who reads it there could foresee the throws.

## The code

| In site/src | What it has |
|-|-|
| rules/dice, boasts, stunt | Rolls, what can be said of them, and the verdict |
| rules/scraps, wording, figures | The grammar, the English, and how numbers are written |
| rules/odds, quote | The ringmaster's count and his offer, with lemmas in odds_proofs |
| rules/training, playbook | The cards, and which rolls they can save |
| rules/deck, hand, act, tour, season, feats | A season, from the deal to the poster |
| game, aiming | The page's state |
| patter, band, roll_map, typesetting | The ringmaster's lines, the sound, and the layout of the map and the poster |
| app, views/ | What's drawn, with each view's styles beside it |

Of Stet's parts, it uses the look, icons, dialogs, and extra/sortable for the bill. It leaves tooltips, since a scrap's fine print has to show on a touch screen too, and toasts, since the ringmaster gives the news. It leaves shortcuts, since Escape is the only key of its own, and extra/data_table, since the poster is a picture and not a table.
