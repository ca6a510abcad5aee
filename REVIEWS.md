# Reviews

## 2027-01-08, at bde0256 (the Triplets)

One bug was found, in the keyboard. None was found in the tides, the shrimp, the score or the deal.

### What was tried

All of it was on the built page, in Chromium.

- Eighteen games, in every pool and both deals, with Undo, Redo and reloads mixed in. The scores,
  patch counts, forecasts, sites' numbers, and shrimp drawn for a tide ahead all agreed with a separate
  model. No round repeated a shape. Fifteen more games, played by hints alone, were all won.
- Today's stones in seven time zones, with Thai, Persian, Arabic and Nepali locales among them.
- Two tabs, a frozen tab, a page brought back by Back, and a tab with the version before the Triplets.
- Storage that's full (the page says so) or refused, a save that's cut short, a save with a move
  that isn't allowed or too many moves, and extreme seeds.
- Double clicks on Undo, Redo and the dialogs' buttons, double taps on a site and on New pool, keys
  inside a dialog, and keys during the time-lapse.
- Over a hundred sizes of window, with a mouse and with touch, and with three Triplets in the hand.

### Bugs

**1. The arrow keys sometimes can't reach an open site.** Run this in the browser's console, which
opens the Cradle at tide 15:

```js
localStorage.game = JSON.stringify({shore: "cradle", seed: 20878, deal: "nine_shapes", moves: [
  [0,0,2,-1], [0,0,3,-1], [0,1,-1,1], [1,0,0,-1], [0,3,-1,2], [0,0,2,-2], [0,0,3,0], [0,0,2,-3],
  [0,0,-1,0], [0,0,2,1], [0,0,-2,0], [0,0,-2,-1], [0,0,1,-2], [1,5,-1,-1], [0,0,-3,1],
].map(([slot, turns, q, r]) => ({slot, turns, site: {q, r}}))}); location.reload()
```

Then try to aim by keyboard at site (1, -1), the hole near the middle that's marked +10.

- **The right answer:** some run of arrows aims there. It's open, and a click lays a stone on it.
  README.md says that the arrows aim, and keyboard.tests that they "can reach every open site".
- **What it did:** every arrow was tried from the start and from each site that they reached. They
  reach the other 15 open sites, and never this one. The hint goes to (0, -2). So someone who has only
  a keyboard can't make this move.
- **How often:** in a model of the arrows, 5 of about 5,900 random orders of laying stones left such a
  site, all at tide 15 or later. In three of them it was (-3, 3), at the basin's corner.

### For the owner to decide

README.md names each of these, so they aren't counted as bugs. Each was tried, and could hurt a player.

1. **A tab left open from before the Triplets changes a newer game, with no warning in either tab.**
   Play `cradle_106` (in rules/samples.tests) in a new tab, and press U and then Shift+U in the old one.
   The same moves now have other stones, in both tabs and from then on. At tide 10 the score went from
   32 to 42. At tide 24 it went from 106 to 84, and the old tab filed 84 as the pool's best, though
   nobody had played that game. A rollback would put every player on such a page.
2. **One stray click after Try again loses the whole game.** Win, press Try again, click any open site
   and Undo. The 24 waiting moves are gone, with no warning, though New pool warns before it drops them.
3. **A save that can't be read is replaced in silence.** With one that's cut short, the page opens a
   new game, and doesn't say why.
4. **A screen reader that imitates a mouse can lay a stone at the wrong site.** In Three Islands, aim
   elsewhere with the arrows, and send a mouse's click to the middle of the pool. The stone goes to
   (0, 0). Undo takes it back.

## 2027-01-08, at d598805 (a second look)

This looked where the review above didn't. It found one small bug, in the layout with large text, and
none in the game or its saves. The code hasn't changed, so that review's bug and questions still stand.

### What was tried

All of it was on the built page, in Chromium. Fingers, pens and keyboards were emulated.

- Nine random sessions of 350 steps, in every pool, with and without motion. They mixed mouse, finger,
  pen and keys with looking ahead, Undo, Redo, reloads and resizing. After every step, the save, score,
  counts, forecast, picked stone, tide shown and best score agreed with a separate model.
- Four earlier versions, built and played in each pool. All 24 of their saves, from the middle and the
  end of a game, opened with the same figures, hand and best score.
- Taps on a page that's pinched or scrolled, broad taps just beside Lay stone, and double clicks on
  that button and on a dialog's backdrop. None laid a stray stone.
- The picture of a tide ahead after many changes of aim, against one drawn afresh, at three pixel
  densities. Only a few pixels differed. A whole time-lapse showed every tide in order.
- The browser's own settings: larger text, forced colors, other keyboard layouts and Caps Lock. Also
  the order of Tab, and a move after printing or after an imitation of translating the page.
- Windows from 1 by 1 to 3840 by 2160, 600 turns of a stone (under 1 MB more heap), and a hint on a
  processor slowed ten times (1.2 seconds).

### Bugs

**1. With the browser's text at "Very large", New pool is drawn over Marks, and takes its clicks.** Set
Chromium's font size to 24, as `chromium --blink-settings=defaultFontSize=24` does. Open the page at
1366 by 768, and click the word "Marks" in the footer.

- **The right answer:** both labels can be read, and the click turns the marks off, as it does at the
  usual size of 16.
- **What it did:** the two labels are printed on top of each other, so neither can be read. The click
  opened "Choose a pool", and the marks stayed on. The switch itself still works, and nothing is lost.
  They overlap at 1920 by 1080, 1280 by 720 and 640 by 360 too. At "Large" (20), they only just meet.
- **In a small window:** at 640 by 360, the same setting also cuts off the third stone's name and Redo,
  and puts the eight tides behind the footer, so they have to be scrolled to. README.md says that
  they're in sight together, and names no size of text.

### For the owner to decide

1. **The letter keys do nothing on a keyboard that isn't Latin.** With a Russian or Greek layout, the U
   key doesn't undo, since it types another letter. On a French or Czech one, the 2 key doesn't pick a
   stone without Shift. The page is in English and the buttons still work, so it isn't counted as a
   bug. README.md doesn't mention it.
