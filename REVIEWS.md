# Reviews

## 2027-01-09, of 03e6678

**No bug was found.**

### What was tried

All of it was on `stet build`, in headless Chromium, and none on a real phone or with a screen reader.

- **Whole seasons, against a separate model** that reads only the printed words: 311 shows, about 4,800 bills, 480 purchases and 363 hinted nudges, with reloads among them. Every sentence, padding mark, price, refusal, chance "with your cards", verdict, purse, ending and poster's prizes agreed.
- **Doing things twice:** double clicks and double taps on the cart, the lessons and the bill, and double clicks on New season. None paid twice or gave up a card. Two taps 0.45 s apart count as two.
- **Changing an earlier entry:** dragging padded scraps, canceling a drag, and removing scraps and using the cart by keyboard.
- **Saves:** another tab replacing the season in each phase, the Back button, storage that's full or blocked, a save that's cut short or has wrong odds, and saying no to a new season.
- **The largest input:** the poster with a feat of 1 in 60,466,176, saved as a file, and a bill of eight scraps on screens from 320 pixels wide. With eleven shows played and four cards, a pick took 18 to 26 ms.

### For the owner to decide

1. **A save that can't be read is replaced without a word.** Cut the last 40 characters off the stored season, and reload. The page opens at Itchfield's first show, with no notice that a season and its poster have gone. README.md names this, and no ordinary play led to such a save. Should the page say so?
2. **Some parts that the ticket calls padding are shown, with no mark.** "Red beats Blue, and no four are alike!" pays 24 crowns, as "Red beats Blue!" does. This is README.md's open question, and it came up in 7 of the 4,800 bills. I'd keep it as it is, since 6, 1, 1, 1, 1 does flop on that part alone.
3. **The free swap can be spent on nothing.** Put all eight scraps on the bill, and press "Swap unused scraps". The hand is unchanged, and the button reads "Free swap used". The pedlar refuses her swap in that case. Should the free one be refused too?

One more gap is as the owner has already settled it: when the browser can't save, a reload withdraws an announced stunt, and the player can then boast of the roll that they've seen.

## 2027-01-09, of 8234d8f

**No bug was found.** This review looked where the one above didn't.

### What was tried

All but the count of throws was on `stet release`, in headless Chromium, and none on a real phone or with a screen reader.

- **The map, dot by dot, against a separate model** of the printed words: about 700 maps, during 4,300 random clicks in two tabs on one season, with reloads among them. The gold and green dots, the circle, the checklist, the trainer's "can save" and "can't save", and the two tabs all agreed. The one exception was a checklist that was blank for a moment, as it is when one tab presents a roll that's still in the air in the other.
- **Upgrades:** 160 saves, made by playing the pages of 8c5bcf1, ac67563 and 5b096c9, in every phase. Those of the last two opened with the same figures, scraps, cards and dice. The first's showed two changes that were made on purpose: odds that are rounded down, and lessons for a full sleeve. A pick in an old page that was left open beside today's undid no purchase.
- **A second press on whatever has moved under it:** about 300 double clicks and taps on the hand, the bill, the cards, the fleas, the hint, Cancel, Skip and Close, at four screen sizes, and Enter held down on twelve buttons. None swapped, announced, presented or paid more than one press would.
- **Interruptions:** Escape and clicks outside in the cart, Escape in the question over the poster, dragging by touch across rows while another tab removes the scrap or announces, and quitting or killing the browser.
- **Other screens and settings:** phones on their side, 400% zoom, dark mode, reduced motion, high contrast, and the accessibility tree, which has the padding marks. Every button could be reached, though at 400% the page scrolls sideways by 11 pixels. With four cards and the processor slowed six times, a pick took under 0.2 s.
- **The dice, over 20,000 seeds:** first throws were spread evenly over the 7,776 rolls, and Violet's second throw showed no tie to its first.

### For the owner to decide

1. **A browser crash can withdraw an announced stunt.** Announce one, kill the browser within three seconds, and open the page again. The bill is back to being composed, with no notice, and the same throw is to come. After ten seconds, or an ordinary quit, the stunt stood. README.md names only a new season and a failed save as ways out. The browser hadn't yet written its storage to disk, so I'd accept this as the failed save was accepted.
2. **In high contrast, the tour's lamps don't show how a show went.** With forced colors, a landed show's lamp is an empty ring, like an unplayed one's, and a flop's cross disappears. The rents, the verdict and the lamps' names for screen readers are still right. Should the lamps keep their colors there?

On the first question of the review above: a save that can't be read isn't erased. It's kept in the browser's storage as `season.unread`, though the page never says so.
