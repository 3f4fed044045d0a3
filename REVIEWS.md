# Reviews

## January 8, 2027, at 9f89715

Two bugs were found. Both need two tabs, and storage that was full and then has room again.

### What was tried

Everything was tried on the built page, in Chromium, with its real limit on storage.

- **The rules.** Twelve whole beaches, with 288 previews and 36 requests for a hint, agreed with a
  separate model of README.md's rules. Following the hints solved all eight puzzles.
- **Removing.** Cancel, Escape, Back, a held Enter, double and triple clicks and taps, a sorted list,
  the same beach in two tabs at once, and a tab that Back brought out of the browser's cache. Lists
  of up to 3,000 beaches were tried on a desktop's and a phone's screen, and 9,000 on a desktop's.
- **Saving.** Full, blocked and damaged storage, alone and with a second tab.
- **The rest.** Odd addresses, four time zones, and about 1,700 random clicks, taps and keys over
  pairs of tabs, with no panic.

### Bugs

"The old save" is site/src/state/golden/first_logbook.json, under the key `logbook`. To fill the
storage, put the longest text that fits under another key, and then shorten it as each case says.

**1. With a damaged save, another tab's turn wipes the game that's being played, with no notice.**

- Input: store the old save with `1453},` changed to `1453},7,`, and open `?beach=1`. Fill the storage
  to within 50 characters. Play the first piece on row 4, cell 5, and then on row 6, cell 8. The
  score is 4, 64, 22, and the page says that it couldn't save. Delete the filler. In a second tab,
  open `?puzzle=1` and play row 3, cell 2.
- Right answer: the first tab stays at 4, 64, 22. README.md says that a tab which holds unsaved turns
  "takes in nothing from other tabs until it's reloaded", and with a sound save it does keep them.
- What it did: the first tab went to 0, 0, 24, and Beach 1 left its list. Its notices went too, and
  nothing said why.

**2. A removal seems to work, but the beach stays in the other tab and is back after a reload.**

- Input: with the old save, open `?beach=2` and ask for a hint. Open `?beach=1`, fill the storage to
  within 20 characters, play row 4, cell 5, and dismiss the notice. In a second tab on `?beach=2`,
  remove January 8, 2027 to make room, and play row 5, cell 7. In the first tab, which lists Beach 2
  with a hint and no turns, remove Beach 2 and say yes.
- Right answer: the row stays, with a notice. README.md says so both of a removal that can't be saved
  and of a tab that has missed another's turns on that beach. A row that does go has to stay off the
  list "after a reload and in every tab", by TICKET.md.
- What it did: the row went, with no notice. The second tab still listed Beach 2, with a best chain
  of 2, 14 joy and 1 turn, and so did the first after a reload.

### For the owner to decide

Each of these was seen, and could hurt a player, though README.md allows it.

- **A tab can go on playing unsaved, with no warning on the screen.** Let one turn fail to save,
  dismiss the notice, and make room by removing a beach in a second tab. The first tab then saves
  nothing, though there's room. The notice didn't come back in three more turns, over a minute
  later, and a reload lost all four. Should it warn again, or save the levels that no other tab has
  changed?
- **Full storage refuses the removal that would make room,** if there's no space for the small
  `removed` key. The page has no other way to drop a beach.
- **A damaged save that takes over half of the storage blocks removing too,** since there's no room
  for its copy. That was seen with 5,000 finished beaches and one bad entry.
- **A link with a bad number opens today's beach, and doesn't say so,** as `?beach=1.` does when it
  has picked up a sentence's full stop. README.md says only that a link gives a friend the same
  deal. The heading does show the date.

### What README.md calls proved

In a scratch copy, `stet prove` still passed with all of these slips, so README.md now says that
each of these jobs is only tested:

- A puzzle's hint gave one turn too many to undo.
- Different beaches shared one count of hints.
- Sound entries in a damaged save were refused, and a damaged save was read as an empty one.
- Removing one beach emptied the whole logbook.
- A tab saved over turns that it hadn't seen.
- Undo took back more than one turn.
