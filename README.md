# The Cocktail Typewriter

A word game on a canvas. The bar's only equipment is a typewriter that's plumbed to six bottles, so
you fill each order by finding a word that pours it. "Two parts lime to one part soda, with cherry
on top" is CUTS, or TUGS, or GUYS.

It's written in Stet, whose pages are experimental. It has been tried only in Chromium.

    stet run --watch    # serves the page, and needs Node 22.15 or later
    stet test           # needs Chromium too
    stet prove

## How to play

- **Type,** or tap the drawn keys. Each letter pours a measure of its key's color, and a doubled
  letter shakes all that's in the glass. The ticket ticks off what's right so far.
- **Enter** serves the drink, and calls the next guest. A satisfied guest adds the word to your menu.
- **Backspace** dumps the whole glass. Nothing goes back in the bottles.
- **Hint** gives away the next letter of an answer, and **Give up** shows all of it.

A drink pays $1 a measure, $3 more if it's new to the menu, and $2 more if nothing was dumped. Each
hint takes off $2, down to a minimum of $1. Serve five of a night's eight guests to reach the next
night. There's no clock, and the game is saved in the browser at every key.

Up to the fifth night, each has less in the bottles, and later nights are like the fifth. Orders vary
widely within a night. With full bottles, the median order has the most answers on the second night,
and fewer on each night from there to the fifth. The first night's has fewer than the second's, but
more than the fourth's.

## How an order is read

- A topping is the top layer, of any thickness, and mustn't be shaken in. The ratio is of what's
  below it.
- Nothing else may be in the glass, unless the guest says "plus anything you like".
- "Layered" needs one layer for each part, in the order given, and no shake. "Shaken" needs all
  that's below the topping to be one blend. Other orders take the parts in any arrangement.
- Both letters of a pair pour before the shake. Two different keys of one bottle don't shake.
- A glass holds eight measures. The list has about 15,000 words of three to eight letters. It was
  written for this game and isn't a full dictionary, so some real words are refused.

## The rules that it keeps

These are proved, for the code in site/src/rules.

- **Each letter pours exactly one measure.** It leaves that key's bottle and lands in the glass, and
  no other bottle changes. A key jams, and changes nothing, just when nobody is waiting, the glass is
  full or its bottle is empty.
- **Shaken layers never separate.** The blend always reaches up to the last doubled letter, no key
  makes it smaller, and it's one whole layer at the bottom of the glass.
- **Proportions are exact.** A guest is satisfied only by a listed word whose measures are in exactly
  the ratio ordered, with the topping and the shake that were asked for, and no unwanted ingredient.
- **Every order can be made.** Whenever a guest is waiting at an empty glass, some listed word fills
  the order from what's left in the bottles. So if you dump what an order needed, the guest orders
  again. Dumping or calling a guest closes the bar early only if no listed word can be poured.
- **A satisfied guest's word is on the menu.** Serving never adds a word twice, or removes one.

These are only tested.

- That every right drink is accepted, and that layered orders are judged rightly. The judge is
  compared with a slow one on all that four keys can type in seven strokes.
- Which keys lead to which bottle, how the word list is put together, and turning text into letters.
- How unshaken measures are grouped into layers.
- The wording of orders, their difficulty, the bills, moving from night to night, and saving.
- What the page does and shows. Page tests play whole nights, and read back the ticket, the bills,
  the menu, and the pixels of the glass, the bottles and the keys.

The tests run the code that makes the sounds, but nobody has listened to them.

## The code

| In site/src | |
|-|-|
| rules/ | The game, with no vars or views. ideas.stet proposes orders, and request.stet decides which can be made. |
| rules/words/ | The word lists, by the endings that they take. |
| game.stet | The state, and what the player can do to it. |
| scene/ | The drawing on the canvas, and its animation. |
| views/ | The markup around the canvas. |

A saved game is checked against the word list as it's read, so removing a word discards any save
whose current order rests on it. Adding words is safe, but Stet has to be told so afterward:

    stet accept site/src/app.stet site/src/rules/night.Night:same site/src/rules/request.Request:same

Of Stet's parts, it uses the look, icons and the dialog. It leaves shortcuts, since every letter is
a typewriter key and not a command. It leaves toasts, since a remark has to stay until the next key
and no longer. It leaves data_table, since the bills and the menu are plain lists, with no columns
to sort or filter.
