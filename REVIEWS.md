# Reviews

## 2027-01-09, of 5a25612

I drove the built page in Chromium, by keyboard, mouse and emulated touch. Random typing, spooning,
dumping, hints, top-ups and reloads took 1,278 guests through about 160 nights. A separate judge
read each guest's words, and agreed on every glass, bottle, bill, rent and menu, and on whether the
ticket was all ticked. I also tried double clicks and taps, keys under a dialog, two tabs, coming
back to a tab, full storage, damaged saves and 13 screen sizes, and looked through the word list's
endings. I didn't listen to the sounds, or use a real phone or another browser.

### Bugs, worst first

**1. Hint charges for a word that can't be poured.**

- Input: on night 5, with the gramophone, the lime has 1 measure and the others have 10. The guest
  wants five parts violet to two parts mango, plus anything you like, which the game gives with
  MIMICKED as its answer. Type ST, and press Backspace, so that the lime is gone. Press Hint. Type
  KINNIER, and serve.
- Right answer: a hint at a word that can still be poured, such as SKINNIER, or else no charge.
  README.md says that a hint is a letter of an answer, and that an answer fills the order "from
  what's left in the bottles". It lets earlier hints stand, but this one is bought after the spill.
- What it did: it showed M_______, with no warning, and SKINNIER paid $9 and not $13, for the hint
  and the lost tip. A player who buys more hints and follows them jams at MIMICKED's C.
- From a new game: type C, then N and Backspace 20 times. With no violet left, three hints spell CAM,
  and Give up says "CAM would have done nicely."

**2. On a phone that's held sideways, the closing buttons are off the screen.**

- Input: at 800 by 390, serve FAN in a new game, give up on the other seven guests, and close up.
- Right answer: "Open for night 1" and "Shop" are in view. README.md says so of "a phone", and the
  page has a layout for one that's held sideways. The ticket names only 390 by 800, which works.
- What it did: the buttons start 463 pixels down, below the bill, so nothing shows that there's a
  shop. The drawn NEXT key is in view, and goes past it. 844 by 390 and 667 by 375 do the same.

**3. A quick tap on a second bottle's tag is dropped without a word.**

- Input: at 390 by 800, with $50 in the safe and 10 in each bottle, tap the cherry's tag, and 0.4 s
  later the cream's, at the other end of the rack.
- Right answer: both have 14, and the safe has $40, as with a mouse. That isn't a double tap, and
  README.md says that a purchase that's refused says why.
- What it did: the cream stayed at 10 and the safe had $45, with no remark.

**4. Some listed verbs lack their forms.**

- Input: a guest wants three parts mango, one part cherry and one part lime. Serve FARED.
- Right answer: it's taken. FARE and FARES are listed, and README.md says that a verb comes with its
  forms, where English has them and they fit.
- What it did: "FARED isn't in the bar's word list", and the measures are wasted. The list also lacks
  FARING, CORED, CORING, ARCED, ARCING, BALED, COWED, GLOVED, MALTED, POLED, SITED and YACHTED,
  though it has each one's plain form.

### For the owner to decide

Each of these may be deliberate, and each was seen.

- **The spoon can leave an order that nothing fills, and the page doesn't say so.** With 1 soda left
  and the CUTS order, type CB and press Backspace. The guest goes on waiting, and orders again only
  once the glass is empty. Give up counts them as missed.
- **A doubled letter can't be spooned out.** Type CUU for CUT, and only a dump helps. That follows
  from SPEC.md, but it's a common slip, and slips are what the spoon is for.
- **A dump can close the bar on a player who could afford a top-up.** With just enough left for CUTS
  and $50 in the safe, type it and dump. The night ends at once, and the rent is taken.
- **Forgiven hints can be had for the price of a top-up.** With bug 1's guest, take all eight hints,
  type T and dump. Top up the lime, and MIMICKED pays $13, tip included.
- **A double click on "Hint $2" takes two hints,** for $4. One on anything else that costs money buys
  once.
- **An unreadable best till costs the whole game.** A save with `"best_takings":null` loses its menu,
  its safe and its deed, though all three can be read. It says that it's a new game.
- **A save that lacks its menu, its purchases or its safe loses them with no remark.** Without
  `"owned"`, the deed is gone and the rent is back. Without `"safe"`, $250 became that night's $0.
- **On a phone, a refused drink's remark covers the top of a full glass,** which is what the spoon
  would take. It names Backspace and Delete, where the keys say SPOON and DUMP.
