# Reviews

## 2027-01-09, of 5a25612

I drove the built page in Chromium, by keyboard, mouse and emulated touch. Random typing, spooning,
dumping, hints, top-ups and reloads took 1,278 guests through about 160 nights. A separate judge
read each guest's words, and agreed on every glass, bottle, bill, rent and menu, and on whether the
ticket was all ticked. I also tried double clicks and taps, keys under a dialog, two tabs, coming
back to a tab, full storage, damaged saves and 13 screen sizes, and looked through the word list's
endings. I didn't listen to the sounds, or use a real phone or another browser.

### Bugs, worst first

**1. Hint charges for a word that can't be poured.**

- Input: on night 5, with the gramophone, the lime has 1 measure and the others have 10. The guest
  wants five parts violet to two parts mango, plus anything you like, which the game gives with
  MIMICKED as its answer. Type ST, and press Backspace, so that the lime is gone. Press Hint. Type
  KINNIER, and serve.
- Right answer: a hint at a word that can still be poured, such as SKINNIER, or else no charge.
  README.md says that a hint is a letter of an answer, and that an answer fills the order "from
  what's left in the bottles". It lets earlier hints stand, but this one is bought after the spill.
- What it did: it showed M_______, with no warning, and SKINNIER paid $9 and not $13, for the hint
  and the lost tip. A player who buys more hints and follows them jams at MIMICKED's C.
- From a new game: type C, then N and Backspace 20 times. With no violet left, three hints spell CAM,
  and Give up says "CAM would have done nicely."

**2. On a phone that's held sideways, the closing buttons are off the screen.**

- Input: at 800 by 390, serve FAN in a new game, give up on the other seven guests, and close up.
- Right answer: "Open for night 1" and "Shop" are in view. README.md says so of "a phone", and the
  page has a layout for one that's held sideways. The ticket names only 390 by 800, which works.
- What it did: the buttons start 463 pixels down, below the bill, so nothing shows that there's a
  shop. The drawn NEXT key is in view, and goes past it. 844 by 390 and 667 by 375 do the same.

**3. A quick tap on a second bottle's tag is dropped without a word.**

- Input: at 390 by 800, with $50 in the safe and 10 in each bottle, tap the cherry's tag, and 0.4 s
  later the cream's, at the other end of the rack.
- Right answer: both have 14, and the safe has $40, as with a mouse. That isn't a double tap, and
  README.md says that a purchase that's refused says why.
- What it did: the cream stayed at 10 and the safe had $45, with no remark.

**4. Some listed verbs lack their forms.**

- Input: a guest wants three parts mango, one part cherry and one part lime. Serve FARED.
- Right answer: it's taken. FARE and FARES are listed, and README.md says that a verb comes with its
  forms, where English has them and they fit.
- What it did: "FARED isn't in the bar's word list", and the measures are wasted. The list also lacks
  FARING, CORED, CORING, ARCED, ARCING, BALED, COWED, GLOVED, MALTED, POLED, SITED and YACHTED,
  though it has each one's plain form.

### For the owner to decide

Each of these may be deliberate, and each was seen.

- **The spoon can leave an order that nothing fills, and the page doesn't say so.** With 1 soda left
  and the CUTS order, type CB and press Backspace. The guest goes on waiting, and orders again only
  once the glass is empty. Give up counts them as missed.
- **A doubled letter can't be spooned out.** Type CUU for CUT, and only a dump helps. That follows
  from SPEC.md, but it's a common slip, and slips are what the spoon is for.
- **A dump can close the bar on a player who could afford a top-up.** With just enough left for CUTS
  and $50 in the safe, type it and dump. The night ends at once, and the rent is taken.
- **Forgiven hints can be had for the price of a top-up.** With bug 1's guest, take all eight hints,
  type T and dump. Top up the lime, and MIMICKED pays $13, tip included.
- **A double click on "Hint $2" takes two hints,** for $4. One on anything else that costs money buys
  once.
- **An unreadable best till costs the whole game.** A save with `"best_takings":null` loses its menu,
  its safe and its deed, though all three can be read. It says that it's a new game.
- **A save that lacks its menu, its purchases or its safe loses them with no remark.** Without
  `"owned"`, the deed is gone and the rent is back. Without `"safe"`, $250 became that night's $0.
- **On a phone, a refused drink's remark covers the top of a full glass,** which is what the spoon
  would take. It names Backspace and Delete, where the keys say SPOON and DUMP.

## 2027-01-09, of e1f8bbe

A second look, in Chromium, at what the review above left out. These found nothing:

- 192 saves that four earlier builds had made, opened in this one, and blocked storage.
- 317 nights in a row, a menu of 3,000 drinks, and about 6,000 random keys, clicks and resizes.
- Double clicks on the dialogs' buttons, a held Enter on a button, capitals, and a second tab that
  opens the night under an open shop.

I also tried presses that slide off a button, how long remarks stay and what they cover, and smaller
screens. I didn't listen to the sounds, or use a real phone, a screen reader or another browser. The
code is the same as above, so those four bugs are still open.

### Bugs, worst first

**1. After a press that slides off Give up, Enter gives up on a right drink.**

- Input: in a new game, type FAN. Press the mouse on Give up, think better of it, move off the
  button and let go. Press Enter.
- Right answer: FAN is served, for $8. README.md says that Enter serves, the ticket says "then press
  Enter", and no button is shown as having the focus. The same slip on a bottle's tag does serve.
- What it did: "What a pity. CAM would have done nicely." The guest was missed, and the three
  measures were lost. On Dump, the same slip dumped the glass. On Hint, it bought a hint, and FAN
  then paid $6.

**2. On a phone, a tap on a remark buys a top-up that's hidden behind it.**

- Input: at 360 by 800, on night 3, with $25 in the safe and 10 in each bottle, a guest wants the
  CUTS order. Tap C, U, T, E and SERVE. A remark of three lines hides all six tags. Tap the foot of
  its last line, "all (Delete).", at (180, 438), as one might to dump the glass or put it away.
- Right answer: nothing is bought, since the player tapped a message and could see no tag.
- What it did: the violet went to 14, and the safe to $20. The remark went away, just as if the tap
  had only dismissed it. At 390 by 800, a tap at (195, 444) does the same.

**3. The page says "those hints are free" beside hints that it charges for.**

- Input: on night 5, with the gramophone, the lime has 1 measure and the others have 10. The guest
  wants five parts violet to two parts mango, plus anything you like, with MIMICKED as its answer.
  Press Hint, type T and dump. Press Hint twice more, and then type SKINNIER and serve.
- Right answer: the remark about the forgiven hint goes when a new one is bought, since it's false
  of the hints that are then on the ticket.
- What it did: the ticket showed SK______, while the page still said "The hinted word can't be
  poured now, so those hints are free." It could be poured, and the hints took $4 off the bill.

**4. On a small phone that's held sideways, the ticket and the keys don't fit together.**

- Input: open a new game at 640 by 360, or at 568 by 320.
- Right answer: README.md says that the ticket, the glass and the keys fit a phone together, once a
  short one is scrolled past the header. At 641 by 360 they do.
- What it did: no key is in view at first. With the ticket scrolled to the very top, the bottom row
  of keys, with DUMP and SERVE, is still off the screen. The keys are 17 pixels apart, against 29 at
  641 by 360.

### For the owner to decide

Each of these may be deliberate. The last is from reading the list, and the rest were seen.

- **A short laptop window hides the shop, as a sideways phone does.** At 1280 by 600, after eight
  guests, Shop starts 640 pixels down. Enter and the drawn NEXT key go past it.
- **A topping that's been shaken in gets the wrong advice.** For equal parts soda and violet with
  cherry on top, HISS is refused with "The cherry goes only on top." It was poured last, and the
  remark doesn't mention the shake.
- **With reduced motion, no spoonful is seen to go.** The measure just vanishes. The ticket says
  that the player sees it go, and README.md names no exception.
- **High contrast hides the eight little glasses in the header,** which are the only running count
  of who's been served. The menu's drinks lose their colors too.
- **The list has INCEST, MOLEST, ORGY and SUICIDE,** though it leaves out the swear words and slurs
  that I looked for. None came up as a guest's answer in 2,536 orders.
