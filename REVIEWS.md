# Reviews

## 2027-01-08, of cd6cdfb

One slight bug was found, and nothing that loses a design or gives a wrong figure. All but the last of these were tried on the built site, in Chromium.

- About 45 odd names: markup, `%` and `&`, right-to-left and mixed scripts, joined emoji, stacked accents, invisible characters and 100,000 letters. Names entered by keyboard, touch and an input method. Signs at 1366x768, in a shorter window and on a phone.
- Damaged and edited links, refused numbers, double clicks, and Back, Forward, Undo and reload, also just after holding a slider's key down.
- About 2,100 random steps of keeping, naming, releasing, dials, counts, offers and presets. After each, the gravity, beds, residents, balance, marks, signs and waiting rooms agreed with a separate model.
- The largest ring with all 435 rooms named in 20 emoji. It opens in 2 s, survives a reload, and takes 0.3 s to change.
- In the planner, 1,500 generated designs for their balance, and 500 with kept rooms for their offers and for needless moves or wobbles.

### Bugs

1. **A name with nothing visible is taken.**
   - Input: open `?kept=pool.rim1.6`, visit the pool, and name it with one or more blank Braille cells (U+2800), which people paste as "invisible text".
   - Right answer: it's refused, as the blank U+3164 is, with "Nothing in that would show on a sign." README.md says that "a name with nothing visible is refused".
   - What it did: it took the name and hung an empty sign. The card's title reads " · Pool", the list has " · Pool at Rim 1, segment 6", and the field looks empty.

### For the owner to decide

README.md admits each of these, in whole or in part. The first matters most.

1. **Should a saved drawing show every name whole?** Open `?kept=pool.rim1.5.6.7#rim1.5=Blue%20Lagoon&rim1.7=The%20Deep%20End`, name the pool at segment 6 with twenty 🌕, and press Save drawing while still visiting it. Its sign covers part of the other two, which read "lue Lagoon" and "The Deep" in the file. README.md allows the overlap during a visit, but doesn't say that it's saved. A long Chinese or Japanese name is sized the same way.
2. **Should a room be renamable while its segment is gone?** With `?radius=76&kept=gym.rim1.30#rim1.30=Heavy%20Hall` the gym has no card, so its name can't be changed or removed until the ring is widened. The ticket says that any kept room can be named.
3. **Should an offer ever change both the population and another dial?** `?people=2000&radius=250&spin=10&counts=pool.99` leaves out rooms of eight parts and offers nothing, though 1,800 people at 1.9 rpm would all fit. README.md says only that nothing is offered if no setting would do.
4. **Does the 10 t limit hold when rooms are left out?** `?people=69&radius=162&spin=38&seed=5` has no count or kept room, and is 57.8 t off balance. Of the 1,500 designs, 67 were over 10 t. All of those supported nobody, and the report warns of a wobble.
5. **Is a flag such as Scotland's printable?** 🏴󠁧󠁢󠁳󠁣󠁴󠁿 is refused for "a character that can't be printed (U+E0067)", though it's 7 code points and other emoji are taken.

## 2027-01-08, of 4deb07d

A second look at the same code, where the review above didn't go. Two slight bugs were found, both in what can be seen, and nothing that loses a design or gives a wrong figure. All but the last of these were tried on the built site, in Chromium.

- Fifteen window sizes from 420x480 to 1440x900, for beds under the zoom buttons, and about twenty for the card's place during a visit. Printing to PDF, forced colors and reduced motion.
- Numbers typed a key at a time, such as `2500`, `1,000`, `1e3` and `.5`, also just after Back or an arrow key. Escape from the menu and the hub, dragging during a visit, and clicking a turning wheel.
- Sorted tables through a preset and Undo, two Undos on offer at once, leaving the page and coming back, and a station with nothing ticked. Saved drawings of all four views, which each had every bed and resident.
- Sixteen large designs meant to be slow, with heavy rooms kept on one side or offers that are hard to find. The slowest opened in 1.5 s.
- In the planner, 16,000 designs with every vital part and no count or kept room, most of them small crews. None of the 12,000 or so that support anyone would wobble. Also 12,000 uses of Keep this room after choosing a part elsewhere. None made a balanced wheel wobble, or changed how many rooms are left out or people supported.

### Bugs

1. **In a window about 1,120 to 1,200 px wide, the card covers the room that's being visited, and a hub room's sign.**
   - Input: at 1180x740, about a tablet on its side, open `?kept=observatory.hub.7#hub.7=Copernicus%20Lookout%202` and click the room under Kept rooms. Or at 1121x600, do the same with `?kept=pool.rim1.6#rim1.6=Blue%20Lagoon`.
   - Right answer: the room and its sign are in sight, as they are at 1366x768 and at 768x1024. README.md says that a visit brings a room "upright and close", and that its sign shows "from outside and inside".
   - What it did: the card hid all of the observatory's sign and the lower part of the room. It hid nearly all of the pool. The hub's sign is also wholly hidden at 1133x680 and 1152x720, and partly at 1194x760 and 1280x590. Dragging the picture up brings it out.
2. **Printed with backgrounds, a card's title can't be read.**
   - Input: open `?people=900&kept=pool.rim1.6#rim1.6=Blue%20Lagoon`, visit the pool, and print with background graphics on.
   - Right answer: the card can be read, as it can with them off.
   - What it did: "Blue Lagoon · Pool" and the room's description came out black on a nearly black card.

### For the owner to decide

1. **Should Keep this room ever move other rooms?** Open `?kept=pool.rim1.1`, visit the bedroom at Rim 1, segment 2, and press Keep this room. Eleven other segments change, though the wheel was only 0.4 t off balance. Once a part had been chosen elsewhere, about one keep in ten did this, changing up to 19 segments. README.md promises that nothing moves only while every kept room is where it grew. But a room has to be kept to be named, so naming one can rearrange a station that she liked.
2. **Should a saved drawing say that people are unhoused?** With `?people=1200` the picture on the page has a ferry and "384 people waiting for a bed". The file has the 816 beds and no word of the rest, and it also leaves out the decks' labels and the scale. README.md says only that it's "the wheel".
