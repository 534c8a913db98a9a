# Reviews

## 2027-01-08, of cd6cdfb

One slight bug was found, and nothing that loses a design or gives a wrong figure. All but the last of these were tried on the built site, in Chromium.

- About 45 odd names: markup, `%` and `&`, right-to-left and mixed scripts, joined emoji, stacked accents, invisible characters and 100,000 letters. Names entered by keyboard, touch and an input method. Signs at 1366x768, in a shorter window and on a phone.
- Damaged and edited links, refused numbers, double clicks, and Back, Forward, Undo and reload, also just after holding a slider's key down.
- About 2,100 random steps of keeping, naming, releasing, dials, counts, offers and presets. After each, the gravity, beds, residents, balance, marks, signs and waiting rooms agreed with a separate model.
- The largest ring with all 435 rooms named in 20 emoji. It opens in 2 s, survives a reload, and takes 0.3 s to change.
- In the planner, 1,500 generated designs for their balance, and 500 with kept rooms for their offers and for needless moves or wobbles.

### Bugs

1. **A name with nothing visible is taken.**
   - Input: open `?kept=pool.rim1.6`, visit the pool, and name it with one or more blank Braille cells (U+2800), which people paste as "invisible text".
   - Right answer: it's refused, as the blank U+3164 is, with "Nothing in that would show on a sign." README.md says that "a name with nothing visible is refused".
   - What it did: it took the name and hung an empty sign. The card's title reads " · Pool", the list has " · Pool at Rim 1, segment 6", and the field looks empty.

### For the owner to decide

README.md admits each of these, in whole or in part. The first matters most.

1. **Should a saved drawing show every name whole?** Open `?kept=pool.rim1.5.6.7#rim1.5=Blue%20Lagoon&rim1.7=The%20Deep%20End`, name the pool at segment 6 with twenty 🌕, and press Save drawing while still visiting it. Its sign covers part of the other two, which read "lue Lagoon" and "The Deep" in the file. README.md allows the overlap during a visit, but doesn't say that it's saved. A long Chinese or Japanese name is sized the same way.
2. **Should a room be renamable while its segment is gone?** With `?radius=76&kept=gym.rim1.30#rim1.30=Heavy%20Hall` the gym has no card, so its name can't be changed or removed until the ring is widened. The ticket says that any kept room can be named.
3. **Should an offer ever change both the population and another dial?** `?people=2000&radius=250&spin=10&counts=pool.99` leaves out rooms of eight parts and offers nothing, though 1,800 people at 1.9 rpm would all fit. README.md says only that nothing is offered if no setting would do.
4. **Does the 10 t limit hold when rooms are left out?** `?people=69&radius=162&spin=38&seed=5` has no count or kept room, and is 57.8 t off balance. Of the 1,500 designs, 67 were over 10 t. All of those supported nobody, and the report warns of a wobble.
5. **Is a flag such as Scotland's printable?** 🏴󠁧󠁢󠁳󠁣󠁴󠁿 is refused for "a character that can't be printed (U+E0067)", though it's 7 code points and other emoji are taken.
