# Reviews

## 2027-01-09, of 03e6678

**No bug was found.**

### What was tried

All of it was on `stet build`, in headless Chromium, and none on a real phone or with a screen reader.

- **Whole seasons, against a separate model** that reads only the printed words: 311 shows, about 4,800 bills, 480 purchases and 363 hinted nudges, with reloads among them. Every sentence, padding mark, price, refusal, chance "with your cards", verdict, purse, ending and poster's prizes agreed.
- **Doing things twice:** double clicks and double taps on the cart, the lessons and the bill, and double clicks on New season. None paid twice or gave up a card. Two taps 0.45 s apart count as two.
- **Changing an earlier entry:** dragging padded scraps, canceling a drag, and removing scraps and using the cart by keyboard.
- **Saves:** another tab replacing the season in each phase, the Back button, storage that's full or blocked, a save that's cut short or has wrong odds, and saying no to a new season.
- **The largest input:** the poster with a feat of 1 in 60,466,176, saved as a file, and a bill of eight scraps on screens from 320 pixels wide. With eleven shows played and four cards, a pick took 18 to 26 ms.

### For the owner to decide

1. **A save that can't be read is replaced without a word.** Cut the last 40 characters off the stored season, and reload. The page opens at Itchfield's first show, with no notice that a season and its poster have gone. README.md names this, and no ordinary play led to such a save. Should the page say so?
2. **Some parts that the ticket calls padding are shown, with no mark.** "Red beats Blue, and no four are alike!" pays 24 crowns, as "Red beats Blue!" does. This is README.md's open question, and it came up in 7 of the 4,800 bills. I'd keep it as it is, since 6, 1, 1, 1, 1 does flop on that part alone.
3. **The free swap can be spent on nothing.** Put all eight scraps on the bill, and press "Swap unused scraps". The hand is unchanged, and the button reads "Free swap used". The pedlar refuses her swap in that case. Should the free one be refused too?

One more gap is as the owner has already settled it: when the browser can't save, a reload withdraws an announced stunt, and the player can then boast of the roll that they've seen.
