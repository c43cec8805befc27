# The Cocktail Typewriter

A word game on a canvas. The bar's only equipment is a typewriter that's plumbed to six bottles, so
you fill each order by finding a word that pours it. "Two parts lime to one part soda, with cherry
on top" is CUTS, or TUGS, or GUYS.

It's written in Stet, whose pages are experimental. It has been tried only in Chromium.

    stet run --watch    # serves the page, and needs Node 22.15 or later
    stet test           # needs Chromium too
    stet prove

## How to play

- **Type,** or tap the drawn keys. Each letter pours a measure of its key's color, and a doubled
  letter shakes all that's in the glass. The ticket ticks off what's right so far.
- **Enter** serves the drink, and calls the next guest. A satisfied guest adds the word to your menu.
- **Backspace,** or the SPOON key, spoons out the top measure, and takes its letter off the paper.
- **Delete,** the DUMP key or the Dump button dumps the whole glass. What's poured never goes back.
- **Hint** sells the next letter of an answer, and **Give up** shows all of it.
- **The tag** on a bottle buys a top-up, and **Shop** appears at closing. Tab reaches both.

A drink pays $1 a measure, $3 more if it's new to the menu, and $2 more if nothing was dumped or
spooned out. Each hint takes off $2, down to a minimum of $1. Serve five of a night's eight guests,
and pay the rent, to reach the next night. There's no clock, and the game is saved in the browser at
every key.

Up to the fifth night, each has less in the bottles, and later nights are like the fifth.

A press that slides off a button or a drawn key changes nothing, not even what Enter does next. A
button that's reached by Tab takes its own Enter.

## The spoon

Each press takes one measure, and a held key takes only one. The measure is thrown away, and typing
goes on from the letters that are left. The spoon costs no money, but it's a spill, so that guest's
bill loses the $2 for a clean pour, once.

- **It can't take a measure that's been shaken in,** since shaken layers never separate. It takes
  the S off TREES, and then stops. Only a dump clears the rest.
- **Spooning out the last measure is the same as a dump.** If no word is left for the order, the
  guest orders again, or the bar closes. Until the glass is empty, the order and the hints stand.
- If the glass is empty, its top is shaken or nobody is waiting, the spoon changes nothing and costs
  nothing, and the page says why.

## Hints

A hint is sold only while its word is within reach. That's when the player could still finish it
with no top-up: by typing on, by spooning first, or by dumping first. Otherwise Hint shows no new
letter, costs nothing and keeps the tip, and the page says that emptying the glass or a top-up is
the way on. Hints that were already bought stand until the glass is emptied, and are forgiven then
if their word can't be poured. The remark that they're free goes as soon as another is bought.

## Money

**The safe** starts at $0, and keeps money from night to night. Each bill goes into it as it's paid.
Spending never changes the night's till or the best till.

**Rent** is $15, $20, $25, $30 and $35 on nights 1 to 5, and $35 after that. It's taken once, as the
bar closes, however it closes. If the safe holds too little, nothing is taken, no debt is kept, and
the night is played again.

**A top-up** costs $5, and adds 4 measures to one bottle, unless that would take it over 20. It can
be bought at any time until the bar closes, and changes only that bottle and the safe. A remark
stays above the tags, so they can always be seen and tapped, and a tap on it does nothing.

**The shop** is open while the bar is closed, after the rent. It sells each of these once, for good.
Its button and the one that opens the next night stay in view, and in a short window the bill
scrolls behind them.

| | Price | |
|-|-|-|
| A cellar | $60 | Every night opens with 2 more measures in each bottle, up to 20. |
| A gramophone | $80 | A guest whose bill has no hints on it tips $2, which counts in the till. |
| The deed | $300, with 50 drinks on the menu | The bar is yours, and play goes on with no rent. |

A purchase that's refused says why, and changes nothing. A double click buys once, and typing never
buys anything. Hints that were forgiven aren't on the bill, so they don't cost the tip. The shop can
show the ending again.

## What guests order

An answer is a listed word that fills the order from what's left in the bottles.

- No order has more than 150 answers, and on the first night each has at least 8.
- Both limits apply when an order is given. If the bottles are too low for such an order, any that
  can be made will do. A guest keeps an order for as long as some word can fill it.
- While the bottles allow, the first night brings a layered order, a plain one, a topping and "plus
  anything you like". Shaken orders wait for the second, which opens with the order at the top of
  this page.
- With full bottles, the median order has fewer answers on each night than on the one before, up to
  the fifth.

## When a save can't be read

If only its night can't be read, that night starts over, and the page says "Your saved night
couldn't be read, so it starts over. Your menu is safe." If the menu is lost too, it says "Your
saved game couldn't be read, so this is a new one." Either remark stays until the next key, Give up,
refused hint, top-up or purchase in the shop. The damaged save isn't replaced until a move is made,
so a reload before then says it again.

A night that starts over keeps the safe and all that's been bought. Damage to one of those costs
only that one: a safe that can't be read holds $0, and the page says that some savings are lost. A
new game has none of them. Text that's no longer JSON at all can't be read in parts.

A save with no safe is taken to be from before there was one, and opens with that night's takings in
it. If its bar had closed, that night's rent counts as paid, at no cost.

## How an order is read

- A topping is the top layer, of any thickness, and mustn't be shaken in. The ratio is of what's
  below it.
- Nothing else may be in the glass, unless the guest says "plus anything you like".
- "Layered" needs one layer for each part, in the order given, and no shake. "Shaken" needs all
  that's below the topping to be one blend. Other orders take the parts in any arrangement.
- Both letters of a pair pour before the shake. Two different keys of one bottle don't shake.
- A glass holds eight measures. The list has about 36,000 words of three to eight letters. It was
  written for this game and can't be complete, so some real words are refused. A noun comes with its
  plural, and a verb with its forms, where English has them and they fit.

## The rules that it keeps

These are proved, for the code in site/src/rules.

- **Each letter pours exactly one measure.** It leaves that key's bottle and lands in the glass, and
  nothing else changes. A key jams, and changes nothing, just when nobody is waiting, the glass is
  full or its bottle is empty.
- **The spoon takes just the top measure and its letter,** and that's a spill. It works just when a
  guest is waiting and the top measure isn't shaken in, and otherwise changes nothing. The order and
  the hints stand until it empties the glass, and then fare as they do after a dump.
- **The glass's letters always match its measures,** one for one. That the paper shows those letters
  is only tested.
- **Only a top-up adds to a bottle** until the next night. Serving, spooning, dumping, a hint,
  giving up and calling a guest all leave them as they were. A top-up is sold just when the bar is
  open, the safe has $5 and 4 more measures fit. It changes only that bottle and the safe.
- **Shaken layers never separate.** The blend always reaches up to the last doubled letter, no move
  takes from it without emptying the glass, and it's one whole layer at the bottom. Above it, each
  run of one ingredient is one layer.
- **Every right drink is accepted, and no other.** A guest is satisfied just when the glass holds a
  listed word that fills the order, in the exact ratio, as "How an order is read" says. That covers
  all four styles, with a topping or without. A refused drink changes nothing.
- **Every order can be made from an empty glass.** Whenever a guest is waiting at one, some listed
  word fills the order from what's left in the bottles. Any such word can be typed without a jam,
  and is served. After a slip, the order may be impossible until the glass is empty again.
- **An order has 8 to 150 answers on the first night, and 1 to 150 after it,** if the guest thought
  of any such order. That covers each new guest, and one who orders again. That guests do think of
  one, unless the bottles are too low, is only tested.
- **A guest keeps an order that some word can still fill.** Dumping empties the glass, and the guest
  orders again only if no listed word is left for the order. After a dump, hints stand if their word
  can still be poured, and are forgiven if it can't.
- **A hint that's left to give is sold just when its word is within reach:** the bottles hold the
  rest of the word, after whatever start of it the spoon or a dump can leave in the glass. It only
  adds one to the count of hints, and a refused one changes nothing. No other move adds a hint.
- **Giving up** only empties the glass, and records that guest as missed. The word that it and the
  hints show is listed and fills the order. After a slip, Give up may show one that can't be poured.
- **A night has eight guests.** Once one is served or given up on, calling seats the next, with a
  fresh glass and a clean bill. The bar closes earlier only if no listed word can be poured. Five
  served earn the next night, unless the rent was short. Otherwise it's played again.
- **A satisfied guest's word is on the menu,** and the guest pays once, at the prices above. No word
  is added twice or removed, and only serving adds one.
- **The safe changes only by a bill, the rent or a purchase,** by exactly that amount, and is never
  below $0. Spending leaves the till and the best till alone.
- **The rent is settled once,** by whichever move closes the bar. All of it is taken if the safe
  has enough, and otherwise none, and what it's short by is recorded. With the deed there's none.
- **The player gets a thing just when they pay for it.** The shop sells it just when the bar is
  closed, it isn't theirs yet, and they have the price, and 50 drinks for the deed. A refusal changes
  nothing, and no move takes a thing away. The cellar and the gramophone do as "Money" says.

Every move goes through `Bar.play`, so one that's added later is held to some of this too. It can't
change the bottles, the menu, the takings, what's been bought or the night's number, or seat a ninth
guest. It can only leave the glass alone or empty it. If it closes the bar it has to settle the
rent, and it can't otherwise change the safe.

The compiler also checks that the page writes to storage in only two functions: `make` in game.stet,
which plays a move, and `toggle` in sound.stet, which saves the sound's switch.

The proofs stop at these places.

- They don't say what a new move should do, or that `Bar.play` passes each move to the right code.
- They don't say that the page makes the right move for a key or a button, or shows the result. The
  compiler does stop it from changing any part of a `Bar` except by a move. That `make` and `toggle`
  save nothing else is only tested.
- They take the word list and the keys' plumbing as they find them. Typing a word assumes that it's
  one to eight letters from a to z, which a test checks of every listed word.
- They say nothing of a call that panics, as serving would if the safe went over 2^56 dollars.

A saved game is checked as it's read. Its glass has to match its letters, a waiting guest's answer
has to be listed and fill the order, a satisfied guest's drink has to be right, and each price has
to be possible. Otherwise that night starts over.

It's proved that such a save keeps its menu, its best till and whatever can be read of its savings,
and that a new game starts only if the menu or the best till can't be read. It's also proved that a
remark is chosen just when part of the save can't be read, and says that the menu is safe only when
it is. That doesn't cover a part that's missing altogether: a save with no menu, no purchases or no
safe opens without them, and with no remark.

The menu's words, the best till, the bottles' levels, the safe, the rent's settlement and what's
been bought are taken on trust, so someone who edits their own save can cheat.

These are only tested.

- **That a guest says the order that's judged.** Every order of up to three parts that fits in a
  glass is put into words, and read back by separate code. Guests are tested to think of no others.
- Which keys lead to which bottle, how the word list is put together, and how much each night's
  bottles start with. It's proved that the amount falls on each night up to the fifth.
- Difficulty. The limits and the falling median are checked on 20 draws of each of the first five
  nights, with full bottles. The limits are also checked as the bottles are drained, and on random
  low levels. Other tests check the first night's kinds of order, and the second's opening one.
- That a game reads back as it was saved, that a night which starts over keeps its number and gets
  the cellar's measures, that the page says what was lost, and that a damaged save doesn't break the
  page. Finding the safe in a save, and telling an older save by its lack of one, are only tested.
- The reason that's given for a refused purchase, spoonful or hint, and what the shop says is
  lacking.
- What the page does and shows. Page tests play whole nights and saved games from later ones, and
  read back the guest's words, the ticket, the bills, the menu, the bottles' levels, and the pixels
  of the glass, the bottles, the keys and what's been bought. They also check that typing buys
  nothing, and that the ticket, the glass and the keys fit a phone together. A short phone has to be
  scrolled past the header.
- That a double click skips no bill or guest, and buys one top-up or one thing from the shop. On a
  letter, SPOON or Hint, it counts twice.
- That a press which slides off changes nothing. That's tried with a mouse, on every button of every
  screen and on every drawn key.
- That the page calls hints free only while none is on the ticket, and says that one was refused
  only while its word is out of reach. That's checked after each event of every page test.
- That a remark hides no tag, and that a tap on it buys nothing. That's tried in 54 sizes of window.
- That the closing bill's buttons stay in view, and that the bill can be read clear of them, in the
  same 54 windows as the remark.
- That a held Backspace takes one letter, and that each spoonful is seen to go. The paper is read
  back by the color under each letter.

The judge is also compared with a slow one, on every listed word and on all that four keys can type
in seven strokes. The money is compared with a plain ledger, over random play with a reload after
every move. The glass is compared with a plain line of letters, over random typing and spooning.
"Within reach" is compared with trying each way on by real moves, over random slips and low bottles.

The tests run the code that makes the sounds, but nobody has listened to them. The words' spelling
hasn't been checked against a dictionary. No test times a guest's arrival, which took under 35 ms in
Chromium when it was measured by hand.

## The code

| In site/src | |
|-|-|
| rules/ | The game, with no vars or views. ideas.stet proposes orders, and request.stet decides which can be made. |
| rules/bargain.stet | What it means to fill an order, written apart from the judge and proved to match it. |
| rules/shop.stet, rent.stet | The prices. bar.stet takes the money, and savings.stet finds it in a damaged save. |
| rules/promises.stet | Proofs about several moves in a row. |
| rules/words/ | The word lists, by the endings that they take. Orders are thought up only from those whose names don't start with more_. |
| game.stet | The state, and what the player can do to it. |
| scene/ | The drawing on the canvas, and its animation. |
| views/ | The markup around the canvas. |

A saved game is checked against the word list as it's read, so removing a word restarts any night
whose current order rests on it. A test asks for a check by ear of any new word whose endings the
rules might misspell. Stet has to be told after any change to the list:

    stet accept site/src/app.stet site/src/rules/night.Night:same site/src/rules/request.Request:same

The answers to each order that guests know are counted as the page is built. That takes about a
second, and Stet notes that `repertoire` is slow to work out.

Of Stet's parts, it uses the look, icons, the dialog and tooltips. It leaves shortcuts, since every
letter is a typewriter key and not a command. It leaves toasts, since a remark has to stay until the
next key and no longer. It leaves data_table, since the bills, the menu and the shop are plain
lists, with no columns to sort or filter.
