# The Cocktail Typewriter

This is a word game that runs in a web page. You tend a bar whose only equipment is a typewriter
that's plumbed to six bottles. Each letter pours a measure from one of them, so you fill a guest's
order by finding a word that pours it. Pay the rent each night, and save up to buy the bar.

## Serve the first guest

The game is written in Stet, and needs Node 22.15 or later. Run this in the project's folder:

    stet run --watch

Open http://127.0.0.1:8080. Mr. Reynard asks for "equal parts lime, cherry and violet, layered in
that order", and his ticket shows which keys pour each of those.

1. Type `FAN`. F pours lime, A pours cherry and N pours violet, and the ticket is ticked off.
2. Press Enter to serve it. He pays $8, and FAN goes on your menu.
3. Press Enter again to call the next guest.

## The rules

### Pouring

You can type, or tap the drawn keys. Each letter pours exactly one measure from the bottle of its
key's color, into a glass that holds eight. A key jams if nobody is waiting, the glass is full or
its bottle is empty. What's poured never goes back.

A doubled letter pours both its measures, and then shakes all that's in the glass into one blend,
which never separates. Two different keys of one bottle don't shake. Above the blend, each run of
one ingredient is a layer.

Backspace, or the SPOON key, throws away the top measure and its letter, unless it's been shaken in.
So it takes the S off TREES, and then stops. Delete, the DUMP key or the Dump button throws away the
whole glass. Both are spills, and they work only while a guest is waiting.

### How an order is read

Enter serves the glass. A guest takes it if it holds a listed word that fills the order, and that
word then goes on your menu for good, unless it's there already.

- The ratio has to be exact, but it can be scaled up.
- A topping is the top layer, of any thickness, and mustn't be shaken in. The ratio is of what's
  below it.
- Nothing else may be in the glass, unless the guest says "plus anything you like".
- "Layered" needs one layer for each part, in the order given, and no shake. "Shaken" needs all
  that's below the topping to be one blend. Other orders take the parts in any arrangement.

The list has about 36,000 words of three to eight letters, with plurals and most verbs' forms.

### What guests order

An *answer* is a listed word that fills the order from what's left in the bottles. Whenever a guest
is waiting at an empty glass, there is one.

An order has at most 150 answers when it's given, and on the first night at least 8. If the bottles
are too low for such an order, any that can be made will do. With full bottles, the median order has
fewer answers on each night up to the fifth.

While the bottles allow, the first night brings a layered order, a plain one, a topping and "plus
anything you like". Shaken orders wait for the second night, which opens with "two parts lime to one
part soda, with cherry on top".

A slip can leave an order with no answer, but it stands until a dump or the spoon empties the glass.
The guest then orders again only if it has none.

### Hints and giving up

Hint sells the next letter of one answer, as long as that word is *within reach*. That's when you
could still finish it with no top-up, by typing on, by spooning first or by dumping first. Hints
that you've bought stand until the glass is emptied, and are forgiven then if their word can't be
poured.

Give up empties the glass, counts the guest as missed and shows the whole word, even if a slip has
put it out of reach.

### Nights

A night has eight guests, and there's no clock. The bar closes earlier only if no listed word can be
poured. If you serve five guests and pay the rent, you go on to the next night, and otherwise you
play this one again.

| Night | 1 | 2 | 3 | 4 | 5 and later |
|-|-|-|-|-|-|
| Measures in each bottle | 20 | 16 | 14 | 12 | 10 |
| Rent | $15 | $20 | $25 | $30 | $35 |

### Money

A drink pays $1 a measure, $3 more if it's new to the menu, and $2 more if nothing was spilled. Each
hint takes off $2, down to a minimum of $1. The bill counts toward the night's *till*, and goes into
your *safe*, which starts at $0 and lasts from night to night. Spending never changes the till or
your best till.

The rent is taken from the safe once, however the bar closes. If the safe holds too little, nothing
is taken and no debt is kept.

Until the bar closes, the tag on a bottle buys a top-up. That costs $5 and adds 4 measures, unless
it would take the bottle over 20, and it changes nothing else. After closing, the shop sells each of
these once, for good.

| Ware | Price | What it does |
|-|-|-|
| A cellar | $60 | Every night opens with 2 more measures in each bottle, up to 20. |
| A gramophone | $80 | A guest whose bill has no hints on it adds a $2 tip. Forgiven hints don't count. |
| The deed | $300, with 50 drinks on the menu | You see the ending, which the shop can show again, and play on with no rent. |

### Remarks

A move that's refused changes nothing and costs nothing, and the page says why in a remark. The shop
gives its own reasons. A remark also tells of a new order, of forgiven hints or of a damaged save.

A remark stays until you try another move, or another tab saves the game. There are two exceptions.
A hint that's sold ends only the remark that hints are free, and Delete with nothing to dump ends
only the remark on a damaged save.

### Keys, clicks and small screens

- A held key counts once, and typing never buys anything.
- Tab reaches every button, including the tags and Shop. A button that's reached that way takes its
  own Enter, and the next Enter is the game's again.
- A double click skips no bill or guest, and buys one top-up or one ware. On a letter, SPOON or
  Hint, it counts twice.
- A press that slides off a button or a drawn key changes nothing, not even what Enter does next.
- A remark stays above the tags, and a tap on it does nothing.
- The closing buttons stay in view, and in a short window the bill scrolls behind them.
- The ticket, the glass and the keys fit an upright phone together, though a short one has to be
  scrolled past the header.

### Saves

The game is saved in the browser at every move, and checked as it's read. Its glass has to match its
letters, a waiting guest's answer has to be listed and fill the order, a satisfied guest's drink has
to be right, and each price has to be possible. The page says what it couldn't read, and leaves the
damaged save in place until you make a move.

- If the night can't be read, it starts over. You keep the menu, the best till, the safe and the
  wares.
- If the safe or a ware can't be read, you lose only that, so such a safe holds $0.
- If the menu or the best till can't be read, or the text isn't JSON, a new game starts.

A save that simply lacks its menu or its wares opens without them, and with no remark. One with no
safe is taken to be from before there was one, and opens with that night's till in it. If its bar
had closed, that night's rent counts as paid, at no cost.

## Limits

- On a phone that's held sideways at 640 by 360 or smaller, the ticket and the keys don't fit
  together.
- A tap on a tag within half a second of the last is dropped with no remark, even on another bottle.
- Some real words are refused, and some listed ones lack their verb forms, such as FARED, CORED and
  MALTED. The spelling hasn't been checked against a dictionary.
- With reduced motion, no spoonful is seen to go.
- The menu, the best till, the bottles' levels, the safe, the rent and the wares in a save are taken
  on trust, so someone who edits their own can cheat.
- Stet's pages are experimental, and this one has been tried only in Chromium. Nobody has listened
  to its sounds.

## What's proved, and what's only tested

`stet prove` checks the proofs, which are about the code in site/src/rules. `stet test` runs the
tests, and needs Chromium.

| The rules on | What's proved | What's only tested |
|-|-|-|
| Pouring | What a letter, a shake, the spoon and a dump do is proved, and when each works. So is that the glass's letters always match its measures. | Which key leads to which bottle is tested, as is that the paper shows the glass's letters. |
| How an order is read | Every right drink is accepted and no other, and its word goes on the menu. | How the word list is put together is tested, as is that a guest's words say the order that's judged. |
| What guests order | There's an answer at an empty glass, and it can be typed and served. An order stands or changes as described. It's within the limits on answers, if the guest thought of any such order. | That guests do think of one is tested, as are the falling median and the orders of the first two nights. |
| Hints and giving up | When a hint is sold or forgiven is proved, and so is what giving up does. Their word is listed, and fills the order. | That the page shows the word's letters is tested. |
| Nights | When the bar closes, which night comes next and each night's rent are proved. So is that the bottles open with less on each night up to the fifth. | The exact number of measures is tested. |
| Money | The bills, the rent, top-ups and the wares are proved, and so is that nothing else changes the safe or adds to a bottle during a night. | The ending is tested, as is what the shop says you lack. |
| Remarks | A refused move changes nothing. | The reasons and when they end are tested. What the page says of hints is checked after each event of every page test. |
| Keys, clicks and small screens | None of them is proved. | They're tested with keys, a mouse and emulated touch. The remark and the closing buttons are tried in 54 sizes of window. |
| Saves | A save whose menu and best till can be read keeps them, and the savings that are found in it. A loss is reported just when part can't be read, and the menu is called safe only when it is. | Finding the safe and telling an older save are tested. So is that a game reads back as it was saved, and that a night which starts over keeps its number and the cellar's measures. |

Every move goes through `Bar.play`, whose claims also bind a move that's added later. It couldn't
change the bottles, the menu, the till, the wares or the night's number, seat a ninth guest, do
anything to the glass but empty it, or touch the safe except to settle the rent. The compiler stops
the page from changing a `Bar` except by a move, and from writing to storage outside `game.make` and
`sound.toggle`.

The proofs stop at these places.

- They don't say that each key or button leads to the right move, or that the page shows the result
  and saves nothing else. Page tests play whole nights, and read back the text and the canvas's
  pixels.
- They assume that every listed word is one to eight letters from a to z, which a test checks.
- They say nothing of a call that panics, as serving would if the safe went over 2^56 dollars.

Tests also compare the judge, the glass, the money and "within reach" with slow, plain models. No
test times a guest's arrival, which took under 35 ms when it was measured by hand.

## The code

| In site/src | What's there |
|-|-|
| rules/ | This is the game, with no vars or views. bar.stet has the moves, and save.stet opens a save. |
| rules/bargain.stet | It says what filling an order means, apart from the judge, which is proved to match it. |
| rules/words/ | The words are listed by their endings. No order is thought up from a file that starts with more_. |
| game.stet, remarks.stet | These hold the page's state, what the player can do to it, and what ends each remark. |
| scene/ | It draws and animates the canvas. |
| views/ | It has the markup, and the page's tests in a file for each subject. |
| fixtures.tests, helpers.tests | Tests share these saves, and these ways to drive and read the page. |

Removing a word from the list restarts any saved night whose order rests on it. A test asks for a
check by ear of any new word whose endings might be misspelled. Stet has to be told after any change
to the list:

    stet accept site/src/app.stet site/src/rules/night.Night:same site/src/rules/request.Request:same

Stet notes that `repertoire` is slow to work out. It counts each order's answers as the page is
built, which takes about a second.

Of Stet's parts, the page uses the look, icons, the dialog and tooltips. It leaves shortcuts, since
every letter is a typewriter key and not a command. It leaves toasts, since a move and not a timer
ends a remark. It leaves data_table, since the bills, the menu and the shop are plain lists.
