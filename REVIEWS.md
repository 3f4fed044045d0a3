# Reviews

## January 8, 2027, at 9f89715

Two bugs were found. Both need two tabs, and storage that was full and then has room again.

### What was tried

Everything was tried on the built page, in Chromium, with its real limit on storage.

- **The rules.** Twelve whole beaches, with 288 previews and 36 requests for a hint, agreed with a
  separate model of README.md's rules. Following the hints solved all eight puzzles.
- **Removing.** Cancel, Escape, Back, a held Enter, double and triple clicks and taps, a sorted list,
  the same beach in two tabs at once, and a tab that Back brought out of the browser's cache. Lists
  of up to 3,000 beaches were tried on a desktop's and a phone's screen, and 9,000 on a desktop's.
- **Saving.** Full, blocked and damaged storage, alone and with a second tab.
- **The rest.** Odd addresses, four time zones, and about 1,700 random clicks, taps and keys over
  pairs of tabs, with no panic.

### Bugs

"The old save" is site/src/state/golden/first_logbook.json, under the key `logbook`. To fill the
storage, put the longest text that fits under another key, and then shorten it as each case says.

**1. With a damaged save, another tab's turn wipes the game that's being played, with no notice.**

- Input: store the old save with `1453},` changed to `1453},7,`, and open `?beach=1`. Fill the storage
  to within 50 characters. Play the first piece on row 4, cell 5, and then on row 6, cell 8. The
  score is 4, 64, 22, and the page says that it couldn't save. Delete the filler. In a second tab,
  open `?puzzle=1` and play row 3, cell 2.
- Right answer: the first tab stays at 4, 64, 22. README.md says that a tab which holds unsaved turns
  "takes in nothing from other tabs until it's reloaded", and with a sound save it does keep them.
- What it did: the first tab went to 0, 0, 24, and Beach 1 left its list. Its notices went too, and
  nothing said why.

**2. A removal seems to work, but the beach stays in the other tab and is back after a reload.**

- Input: with the old save, open `?beach=2` and ask for a hint. Open `?beach=1`, fill the storage to
  within 20 characters, play row 4, cell 5, and dismiss the notice. In a second tab on `?beach=2`,
  remove January 8, 2027 to make room, and play row 5, cell 7. In the first tab, which lists Beach 2
  with a hint and no turns, remove Beach 2 and say yes.
- Right answer: the row stays, with a notice. README.md says so both of a removal that can't be saved
  and of a tab that has missed another's turns on that beach. A row that does go has to stay off the
  list "after a reload and in every tab", by TICKET.md.
- What it did: the row went, with no notice. The second tab still listed Beach 2, with a best chain
  of 2, 14 joy and 1 turn, and so did the first after a reload.

### For the owner to decide

Each of these was seen, and could hurt a player, though README.md allows it.

- **A tab can go on playing unsaved, with no warning on the screen.** Let one turn fail to save,
  dismiss the notice, and make room by removing a beach in a second tab. The first tab then saves
  nothing, though there's room. The notice didn't come back in three more turns, over a minute
  later, and a reload lost all four. Should it warn again, or save the levels that no other tab has
  changed?
- **Full storage refuses the removal that would make room,** if there's no space for the small
  `removed` key. The page has no other way to drop a beach.
- **A damaged save that takes over half of the storage blocks removing too,** since there's no room
  for its copy. That was seen with 5,000 finished beaches and one bad entry.
- **A link with a bad number opens today's beach, and doesn't say so,** as `?beach=1.` does when it
  has picked up a sentence's full stop. README.md says only that a link gives a friend the same
  deal. The heading does show the date.

### What README.md calls proved

In a scratch copy, `stet prove` still passed with all of these slips, so README.md now says that
each of these jobs is only tested:

- A puzzle's hint gave one turn too many to undo.
- Different beaches shared one count of hints.
- Sound entries in a damaged save were refused, and a damaged save was read as an empty one.
- Removing one beach emptied the whole logbook.
- A tab saved over turns that it hadn't seen.
- Undo took back more than one turn.

## January 8, 2027, at 8614485

This review looked where the one above didn't. Two more bugs were found, and each sets down a piece
that the player didn't mean to play. Undo takes it back. The two above weren't tried again, and the
code hasn't changed.

### What was tried

Everything was tried on the released page, in Chromium. Touch and the pen were Chromium's emulation,
and no real phone was used.

- **Touch.** About 800 taps that slide or land on an edge, taps outside a dialog, repeated taps during
  a show, and taps on a page that's scrolled.
- **The keyboard.** Enter held on Undo, Hint, Start over and Play again, shortcuts behind each dialog,
  and Caps Lock.
- **What's drawn and said.** Over four whole beaches with long lanes, the green cells and growth of
  nearly 400 crabs agreed with a separate model. In 55 shows, each mover and the length of its line
  agreed with the preview. "Next" always named the piece that came.
- **Screens.** Every button and cell could be reached at twelve sizes, from 320 by 256 to 1366 by 650.
  Dark mode and forced colors were readable.
- **The rest.** Two dozen odd or damaged saves, five locales, the smallest and largest beach numbers,
  midnight during a game, leaving during a show, clearing the site's data, and Copy result. Nothing
  panicked.

### Bugs

**1. On a phone that's scrolled down, tapping Undo three times plays a piece.**

- Input: at 390 by 800, with touch and the old save, open `?beach=20270108`. Undo two turns, to
  7, 1,327, 2. Scroll to the bottom, to read the last turn's moves. Tap Undo three times without
  moving the finger. It was the same at each pace tried, from 0.2 to 0.8 seconds a tap.
- Right answer: three turns are undone, for 6, 1,054, 5, as they are when the page isn't scrolled.
  Pressing Undo again and again should never spend a turn.
- What it did: the first tap undid a turn, and the page jumped down by 176 px, which put the beach
  under the finger. The other two played Conch 11 on row 7, cell 6, for 6, 1,060, 2. With a mouse, in
  a window of 700 by 800, the second click was enough to play a piece.

**2. One tap that slides a little plays at once, with no preview.**

- Input: at 390 by 800, with touch, open a fresh `?beach=1`. Touch at x 53, y 535, just above the
  first piece in hand, slide 6 px up, and lift. Or touch row 2, cell 5 at x 235, y 293, slide 14 px to
  the right, and lift.
- Right answer: the score stays at 0, 0, 24, and at most a preview shows. README.md says "tap once to
  look and again to play", and no cell had been looked at.
- What it did: the first played Top shell 5 on row 7, cell 1, for 1, 3, 23. The second played it on
  row 2, cell 6, for 2, 4, 23. Of 300 random taps on the beach that slid 4 to 14 px, 7 played unseen.
  Those all slid over 13 px, which a real phone may take for a scroll.

### For the owner to decide

Each of these was seen, and could hurt a player.

- **Hurrying with two presses of a key spends a turn or a hint.** On `?beach=1`, play row 4, cell 5,
  and rest the mouse on row 6, cell 8. During the show, press Enter or Space twice, 0.12 seconds
  apart. The first skips, and the second lays the lane, for 4, 64, 22. Two presses of H spend a hint,
  which never comes back, and so do two taps on Hint 0.4 seconds apart. README.md says "Hurrying a
  show never spends a turn", but spells that out only for double clicks and taps.
- **A hint takes the preview away from a resting mouse, but not the click.** On `?beach=1`, rest the
  mouse on row 6, cell 8, and press H. Row 7, cell 4 is lit, with a chain of 5, even if the mouse
  moves within its cell. A click then plays the hint's piece on row 6, cell 8, for no chain, and the
  hint is gone.
- **A pen plays on its first tap,** so one that can't hover never shows a preview.
- **Damage to a field's name isn't noticed.** Change the old save's first `"plays"` to `"plxys"`, or
  its list to `null`. The finished beach opens at 0, 0, 24 with no notice, and the next save drops its
  turns. With `best_chaim`, it loses its star in the list. The old text goes to `logbook.replaced`,
  which README.md doesn't mention, and not to `logbook.unread`. The tests allow missing and unknown
  fields on purpose, but README.md promises a notice for an entry with "any part that can't be read".
- **At 800 by 390, "Undo the last turn" leaves the hand out of sight.** With the old save, the result
  has to be scrolled to reach that button, and the panel then stays scrolled past the pieces and Undo.
