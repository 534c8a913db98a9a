# Ring Station Cutaway

A web page that grows a cutaway drawing of a spinning space habitat. It works out the gravity on each deck, gives each use its floor, balances the wheel, and draws every bed and every resident. It's made of HTML and SVG, and written in Stet. Stet's pages are experimental, and this one has been tried only in Chromium.

    stet run --watch     # serves the page, and prints its address
    stet test            # runs the tests
    stet test --scripts  # also checks screenshots, visits, saved drawings and printouts, with node and Chromium
    stet prove           # proves the claims
    stet release         # writes the site to site/dist

## Using it

- Set the **population**, **ring radius** and **spin**, and tick the parts that you want. A number counts as you type it. Or start from one of four presets.
- Type a **count** under a comfort to have just that many. **Enough for everyone**, or an empty field, goes back to as many as the people need. The one that applies is lit in amber, and the other is a dashed outline.
- **Does it add up?** counts the beds, and says how many people the station supports and whether the wheel is balanced.
- **What wouldn't fit** warns of each vital part that's unticked, lists the rooms that were left out and the kept rooms that wait, says why, and offers changes that would make everything fit.
- **Click a room** to bring it upright and close. The arrow buttons walk round the ring and between decks. From the keyboard, use **Step inside** or **Go and see**, and Escape to leave.
- On a segment's card, **Keep this room** or **Choose a part to keep** there, and **Release** it again. A kept room has a pink frame and a pin, and an arrow points at it from outside the hull. **Kept rooms** lists them all, to visit or release.
- Type a name on a kept room's card, and press Enter or **Set name**. The room gets a sign.
- **Night**, **Gravity** and **Weight** are other views of the same station. **Watch it turn** spins it at its real speed, and **Regrow** arranges the rooms that aren't kept in another way.
- The design is kept in the address, so it outlasts a reload, and **Copy link** shares it. The browser's **Back** button undoes a preset, an offered change, a keep, a release, a naming, Enough for everyone, a Regrow or an Undo.
- **Save drawing** downloads the picture as an SVG file, with the whole wheel even during a visit.

## The rules

### Settled by the owner

- A room's range of gravity holds at its deck's floor. Gravity is weaker higher up, so a top bunk can have less.
- A range includes its ends, and is compared with the rounded gravity that the page shows.
- When space is short, the vital parts share what isn't kept first, in proportion to their needs. So people can be unhoused while a farm is on a deck that would suit a bedroom.
- The figures under The parts and the limits in `is_hazard` are invented, and stand as they are.
- A vital part serves its rooms that were built, times the people that one room serves, so an unticked one serves nobody. The station **supports** the least that any of the seven serves, and never more than the population.
- The report always says how many people the station supports. If that isn't everyone, it warns, and names each vital part that serves exactly that few, in the order of the parts list.
- Each vital part that's unticked gets a warning, and a comfort gets none. The green "Nothing!" appears only when all seven are ticked, no room is left out and no kept room waits.
- There's no ballast. The wheel is called balanced if the figure shown for it is 10.0 t or less, and above that the report warns that it would wobble. A station is only expected to come within 10 t if it has every vital part, no room left out, and no counts or kept rooms.
- Good news and warnings differ in their words, and not only in color. At 1366x768 the bed sum, the people supported and the balance are in sight without scrolling.
- In the three fields, zeros at the end of the decimals make no difference. A number that's between steps or out of range is refused and keeps the design, and the message says what the field takes.
- The beds that can be seen by Day or Night, plus the unhoused, equal the population.
- A saved drawing says how many people are waiting for a bed, and has the decks' names and gravities and the scale. They're upright and true, and hide no bed or sign, even if it's saved during a visit. By Day or Night, its beds that can be seen plus the people that it says are waiting equal the population.
- On paper, with backgrounds on or off, all text outside the picture has a contrast of at least 4.5 to 1, except on disabled controls.
- In any window at least 320 px wide and 560 px high, a visit brings the room and its sign into view, close and clear of the card, however much the card says.

**Counts**

- A comfort is either "enough for everyone" or a count from 1 to 99. Anything else is refused, as in the other fields. Vital parts have no count.
- A count outlasts changes of population and unticking. Its rooms take their turn for space like any others, and the floor needed follows it.
- It's plain at a glance which of the two applies.

**Kept rooms**

- Any ticked part can be kept in a segment whose gravity suits it, in the place of whatever was kept there. A kept room is one of its part's rooms and never an extra, so if they're all kept already, another is refused.
- Keeping the room that's already there changes no segment's use and not the balance, whatever was kept or chosen before, and even on a wheel that wobbles. The same goes for choosing its own part from the menu, for the link afterwards, and for releasing it straight away. Choosing a different part, Regrow and the dials may move other rooms.
- Its place is its deck's name and its segment's number. Regrow, the dials and the ticks never move it.
- Kept rooms get their floor first, even ahead of vital rooms, and count as their part's first rooms. If releasing them all would support more people, the report says how many.
- The other rooms are arranged to balance them, even if that bunches heavy rooms.
- A kept room **waits** while its deck or segment doesn't exist, the gravity there doesn't suit it, or its part is unticked. If a part has fewer rooms than could stay kept, those nearest the rim stay, then the lowest segment numbers, and the rest wait.
- The station is planned as if a waiting room had never been kept. It's listed under What wouldn't fit with its place and reason, takes away the green "Nothing!", and returns by itself when the reason goes.
- Every kept room is either drawn exactly where it was kept, or listed as waiting for a true reason. It's never both, and never lost.

**Names**

- Any kept room can be named on its card. One whose segment is gone has no card, so it keeps its name and can't be renamed until the segment is back. The name takes effect when it's confirmed, and an empty one removes it.
- Spaces at the ends are dropped, and a run of them becomes one. What's left may be up to 20 printable characters, counted as Unicode code points. Any other name is refused with the reason, and the old one stays. Two rooms may share a name.
- The name is on the card, in the list of kept rooms and in the room's line while it waits, beside the part and the place.
- It's also on a sign at the room, by Day and Night, from outside and inside. In a saved drawing every sign is whole, at its own room and clear of the others. During a visit at 1366x768 the whole name is easy to read. A waiting room has no sign.
- A name stays with its kept room, character for character, and is only ever shown as text. Releasing the room, or keeping a different part in its place, drops it.
- Names are part of the address. Back undoes a naming. A preset clears them, and Undo restores them. In a link, a name that's unreadable or would be refused is dropped, and the room stays kept.
- Naming never moves a room, or changes a figure in the report. With no names, every design and old link has the station and report that it had before there were any.

**With the rest of the page**

- An offered change makes every room fit, with the counts and kept rooms, and makes no further kept room wait. It's the smallest such change. No offer changes the population together with another dial, even if that would work.
- Counts and kept rooms, waiting or not, are part of the address. Back undoes a keep or a release. A preset clears both, and Undo restores them.
- In a link, an unreadable count or kept room is dropped and the rest stands. Of two kept in one place, the first stands.
- With no counts and nothing kept, every design and old link has the rooms, places and report that it had before there were any.
- The address always opens the station that's shown. An old link with kept rooms opens the same rooms in the same places as it did, with the same names and report.
- All of it works by keyboard and on a phone. A side column shows when there's more to scroll to, and the Weight view has a key from color to tonnes.

### Proved

These are proved of the plan that the page draws from, for every design, whatever is counted or kept. The claims are in site/src/rules. They share three gaps:

- **What you ask for.** The proofs start from a design. That the fields and buttons change it rightly, and that it comes back whole from the address, is only tested.
- **What you see.** No proof reaches the drawing, or any text on the page.
- **The figures.** The table of parts and the constant in the formula for gravity are taken as given, and are tested.

The rules that are proved:

1. **A room is only on a deck within its range of gravity.** A deck's gravity is ω²r at its floor, to the nearest 0.01 g.
2. **A segment has at most one use.** Its type holds one room or none, so this needs no claim. A deck's segments fit round it, no two decks are less than 8 m apart, and the rim has the radius that was asked for.
3. **The beds plus the unhoused equal the population.**
4. Each ticked part asks for its count, or else for just enough rooms to serve everyone. Each of those rooms is either built or counted as left out, and no other room is built.
5. No room is left out while a segment that suits it is empty. Which rooms lose out when space is short is only tested, and that includes vital rooms getting their floor before comforts.
6. No bedroom's floor has less than 0.70 g or more than 1.10 g. If bedrooms are ticked, nobody is unhoused while a deck in that range has an empty segment.
7. No room is built where it would be useless or dangerous, such as a theater below 0.30 g or a dock above it. These limits are a second list, in `is_hazard`. Many are wider than the table of parts, so they only catch a large slip in it.
8. By day and by night, the people in the rooms plus the unhoused equal the population. Nobody is in a vacant segment, no bedroom has more people than beds, and no other room has more than it has spots to draw them in.
9. Planning a station, sharing its people among the rooms and finding the changes to offer always finish, and never crash. The last of those assumes that some library code works as its authors say.
10. **The station supports as many people as its scarcest vital part serves,** up to the population. That's 0 if a vital part is unticked or has no room. It's everyone just when all seven are ticked and none of their rooms is left out, and never while somebody is unhoused.
11. If it doesn't support everyone, the parts given as the limit are just the vital ones that serve that few. The parts to warn of as unticked are just the vital ones that are. The green "Nothing!" is earned just when all seven are ticked, no room is left out and no kept room waits, and then everyone is supported.
12. **Every kept room is either in the segment where it was kept, or waiting, and never both.** The reason for waiting is true: the deck or the segment isn't there, the gravity doesn't suit, the part is unticked, or all of the part's rooms are kept nearer the rim or at lower numbers. No segment counts as kept unless the design asks for that.
13. **A name is only given to its own room.** Each kept room is listed with its own name, waiting or not. A segment's sign and title get the name of the kept room that stands there, and never a waiting room's.
14. Naming a room changes only that name in the design. The step that keeps a room leaves its name if the part is the same, drops it if not, and touches no other name. That a name outlasts what you do on the page is only tested, and so is that naming moves no room.
15. A name has 1 to 20 code points, and each is printable or one of the two joiners. That's checked on every call that makes a name. Tidying the spaces, and that a good name is taken, are only tested.

### Only tested

- **The three rules in the drawing.** The tests read the SVG back and measure it. No two segments overlap, and each room is where the plan has it, at a radius whose gravity suits it. Each bed is inside a bedroom and clear of the others, and those beds plus the reported unhoused equal the population. Residents and furniture stay in their own rooms. Each kept room is marked in its segment or listed as waiting. That's done for nine designs, including the largest ring, a crowded one, one with beds in the hub and one with kept rooms. The shapes of the rooms and bunks are also measured on a deck of every radius. For one design, the browser's layout of each bed is compared with the markup.
- **That the beds can be seen.** The scripts test/beds_*.mjs take screenshots of the built site, and count a bed if more than half of its mattress and blanket looks as the unstyled markup does. Those beds plus the reported unhoused equal the population. That's done by day for nine designs from 50 to 250 m, and for a crowded one on screens as narrow as 320 px. The Outpost is also checked on five kinds of screen, by night, under the pointer and as it turns, and one of its bedrooms from inside. An animation that outlasts 3 s fails, other than the turning. test/hidden_beds.mjs plants twelve styles that hide beds, and each has to lower the count. It would miss a style that holds only in some other state or screen. test/kept_beds.mjs counts the same way with every bedroom kept: in the opening design by day and night, at 250 m, and in the hub.
- **The signs.** With every room of four designs named, each sign is at its own room, upright, and clear of the beds and the other signs. They stay as clear in drawings that are saved on a visit to each deck of two designs. test/signs.mjs takes screenshots of six visits at 1366x768, and finds each letter showing, in type of at least 15 px. It also counts the beds with every bedroom named, and opens the saved drawing as strict XML.
- **A saved drawing.** test/saved_drawings.mjs opens six files with no style sheet, from 50 to 250 m and with every room named. It adds the beds that can be seen to the people said to be waiting, measures the labels and the scale against the wheel, and finds each sign whole, with nothing over it.
- **A printout can be read.** test/printing.mjs works out the contrast of all the text outside the picture from the styles for paper, in five states of the page and on two widths of sheet.
- **A visit is in sight.** In 18 windows from 320x560 to 2560x1440, test/visits.mjs finds nothing over the room or the widest sign: on arriving, after a refused name, and with the focus on each control of a card that says far too much.
- **Names make no difference to the plan or the offers,** in generated designs. What a name is read as, from the card or a link, and that it's shown as text.
- **A name stays with its kept room** through Regrow, the dials, the ticks, an offered change, choosing the same part again, Back, Undo and a reload. Releasing the room drops it.
- The order of the parts that are named, and that the people supported never outnumber the beds. The figure on the page is compared with the rooms as they're drawn.
- The verdict on the balance, on both sides of 10.0 t.
- What the fields take and refuse, and their messages.
- The gravity agrees with the formula in ordinary units, at every radius and spin.
- Every figure of every part is the one in the table below.
- No rearrangement of the rooms that aren't kept would make space for one that's left out, and only a kept comfort can keep a vital room out. Kept rooms are their part's first, and the rest have their usual turns. Generated designs are compared with a model that tries every set of decks.
- The balance. It comes from a search, which may miss the best arrangement, and the claims would allow any. The presets come within a tonne. Generated stations that have every vital part, space for every room and nothing kept have their reactors, tanks and pools each spread round the wheel, and without counts they come within 10 t. A station that lacks a vital part or leaves a room out has no such limit, and nor does one with counts or kept rooms, which can make a balance impossible. A few with kept rooms are checked to be balanced, up to a city with all its pools and tanks on one side. The page always shows what's left, and that figure is compared with the rooms as they're drawn.
- Each change that's offered makes everything fit and makes no further kept room wait, and a change of one dial is the smallest that would.
- A waiting room makes no difference to the plan. A choice on a card is either put in place, or refused because the part's rooms are all kept. The figure for releasing them all is what the station then supports.
- **Keeping a room where it stands moves nothing,** and nor does releasing it again. That's tried through the link, in generated designs between Regrows, dials, counts, choices and releases, and for every room of three designs, of which one wobbles.
- A hundred old links have the rooms, places and offers that were recorded before there were counts or kept rooms, and a hundred with kept rooms have those from before links had `grown`. What a link's counts and kept rooms are read as.
- That the design isn't lost. After each kind of change the address opens the same design, and Back undoes whatever a button did to it.
- The figures, lists and tables on the screen, which page tests read back.

### Checked at run time, or by eye

The views aren't proved, so their indexes are checked as they run, as is that a room is given no more people than it holds. What the furniture looks like, and the colors of the count that applies, have only been checked by eye.

## The parts

A test compares this table with the one in site/src/rules/parts.stet, so a figure has to be changed in both.

| Part | Gravity | People a room serves | A room's weight | Kind |
|-|-|-:|-:|-|
| Bedrooms | 0.70–1.10 g | 16 | 40 t | vital |
| Air works | 0.00–1.50 g | 80 | 120 t | vital |
| Water tanks | 0.05–1.60 g | 100 | 600 t | vital |
| Farms | 0.20–1.20 g | 32 | 110 t | vital |
| Reactors | 0.00–0.60 g | 250 | 800 t | vital |
| Docks | 0.00–0.30 g | 500 | 200 t | vital |
| Clinics | 0.60–1.05 g | 200 | 50 t | vital |
| Canteens | 0.40–1.20 g | 60 | 50 t | comfort |
| Orchards | 0.45–1.10 g | 36 | 320 t | comfort |
| Pools | 0.30–1.10 g | 100 | 500 t | comfort |
| Schools | 0.80–1.05 g | 120 | 40 t | comfort |
| Workshops | 0.10–0.90 g | 80 | 160 t | comfort |
| Gyms | 0.90–1.60 g | 150 | 60 t | comfort |
| Theaters | 0.30–1.10 g | 200 | 60 t | comfort |
| Flying halls | 0.00–0.30 g | 1000 | 20 t | comfort |
| Observatories | 0.00–0.40 g | 1000 | 70 t | comfort |

## Where the brief is silent

- There are 1 to 2,000 people, the radius is 50 to 250 m, and the spin is 0 to 6 rpm.
- Decks are 8 m apart. The rim has two to four of them, and from 75 m there's an inner ring. There's always a hub. Every room is one segment, with 192 m² of floor.
- Any part can be unticked. Without bedrooms everyone is unhoused, and no other part affects that count except by taking space.
- "Off balance" is the weight at the rim that would bring the rooms' center of mass onto the axle.
- Rooms fill the decks that suit them evenly. If that leaves the wheel more than 5 t off balance, it's laid out again with the heavy rooms near the axle, and the better of the two is kept. So Regrow can change a room's deck.
- The heavy rooms are the reactors, tanks and pools. The search accepts up to 5 t more off balance to keep those of one part from bunching together.
- A kept room was either *chosen* for its segment, or kept *as it grew* there. The plan goes round the chosen ones: the others go where they would with nothing kept, as far as they can. If the wheel would then wobble, they trade places, across decks too, until it's as true as the search can get it.
- Rooms that were kept as they grew have no say in the plan while it has them all in their places. When it doesn't, as after a Regrow, it goes round them too. If one more is then kept where it stands, the earlier ones count as chosen from then on, and releasing one of those may move other rooms.
- A waiting room isn't one of its part's kept rooms, so it doesn't stop another from being kept. Nothing is offered for a room that only waits, or if neither another radius and spin nor fewer people alone would do. A waiting room whose segment isn't there can't be visited.
- Kept bedrooms are the first, so they have 16 beds each. Keep the one that's part empty, and it fills up while another takes its turn.
- A link has counts as `counts=pool.1-gym.2`, and kept rooms as `kept=pool.rim1.4.9-docks.hub.1`. Those that were kept as they grew are also in `grown=rim1.9-hub.1`, and the rest count as chosen. A deck that no ring has, such as Rim 5, is unreadable, and a segment that's too high waits. Of two counts for one part, the first stands.
- A link has names after a `#`, as in `#rim1.6=Blue%20Lagoon&hub.7=Lookout`. A server isn't sent that part, so any number of names still opens. A name with a broken `%` escape is unreadable, and of two for one room, the first good one stands.
- Any of Unicode's spaces, such as a no-break one, counts as a space. Printable means a letter, mark, number, punctuation or symbol, so a tab is refused. The two zero-width joiners are allowed, since Persian and emoji such as 👩‍🚀 need them, but a name with nothing visible is refused.
- Whether a name is visible goes by Unicode's classes, and not by its look. So blank Braille cells and heavily stacked accents are taken. A flag such as Scotland's is refused, since it's spelled with characters that don't print.
- A refused name stays in the field to be put right. One that isn't confirmed is forgotten on leaving the room. A waiting room is named on its segment's card, if the ring has that segment.
- A sign hangs from the ceiling, above the top bunks, and has the room's pin. In the hub it's under the floor, where there's more length. It's drawn to scale, so from outside it takes a zoom to read. A long name is narrowed to fit its room, and if that would make it hard to read, its sign reaches over its neighbors during a visit. In a saved drawing it stays narrowed.
- A room's card is under the picture, which gets lower to make way for it. A visit scrolls the page as far as it takes to show both, and a card that's still too long scrolls by itself.
- The Gravity and Weight views lay a strong tint and a figure over each room, so the beds are for counting by Day or Night.
- While a slider is moving, the furniture and residents aren't drawn, which keeps it quick. A saved drawing is always the finished one.

## The code

In site/src, rules/ plans the station and has no vars or views. interiors/ has a flat sketch of each room, drawing/ bends those round the wheel, and panels/ has the controls and reports. state.stet keeps the design in the address, and camera.stet holds where you're looking. test/ has the scripts that look at pixels, colors and what covers what, which are in JavaScript because Stet's page tests can't read those.

The page uses Stet's look, icons, toasts, menus, extra/zoomable and extra/data_table. It leaves out widgets/tabs, since the four views tint one picture and have no panels of their own; widgets/tooltips, since a room's card says the same and works by touch; widgets/combobox, since a card has too few choices to need typing; and extra/panes, since the picture is square and the columns have to reflow on a phone.
