# Ring Station Cutaway

This web page is for a science fiction fan who wants a home in orbit that adds up. You set the population, the ring's radius and its spin, and choose parts such as orchards, docks and a pool. The page works out the gravity on each deck, gives each part its floor and balances the wheel. Then it draws a cutaway with every bed and resident, and lists anything that wouldn't fit.

It's made of HTML and SVG, and written in Stet.

## Design a station

Run `stet run --watch` in this folder, and open the address that it prints, which is usually http://127.0.0.1:8080. The page opens on a village of 420 people, in a ring of 80 m that spins at 3.3 rpm.

1. Type 500 for **Population**. The report says "It supports all 500 people." But under **What wouldn't fit** it lists six comforts, beginning with "Canteens: 2 of 9 left out." It offers "Widen to 87 m" and "Take only 464 people".
2. Press **Widen to 87 m**.
3. Under **Go and see**, press **Pools** to visit one. On its card, press **Keep this room**, type Blue Lagoon as its name, and press Enter. The pool gets a sign, and stays where it is when **Regrow** arranges the other rooms in another way.

After those three steps the address is this one, which you can also open directly:

    http://127.0.0.1:8080/?people=500&radius=87&spin=33&without=&seed=1&kept=pool.rim1.9&grown=rim1.9#rim1.9=Blue%20Lagoon

The report then says:

    500 beds + 0 unhoused = 500 in all
    It supports all 500 people.
    Segments in use 115 of 116
    The rooms weigh 18,090 t
    Off balance at the rim 0.6 t
    The wheel is balanced.
    Nothing! Every room has a place.

You can also start from one of four presets, or click any room to visit it. A card's arrows walk round the ring and between decks. From the keyboard, use **Step inside** or **Go and see**, and Escape to leave. **Night**, **Gravity** and **Weight** are other views of the same station, and **Watch it turn** spins it at its real speed. **Copy link** shares the design, and **Save drawing** downloads it as an SVG file.

## What is proved, and what is only tested

The proofs cover the plan that the page draws from, for every design, whatever is counted or kept. They show that each room has a segment of its own at a gravity that suits it, that no person, room or kept room goes missing, and that the people supported are counted truly. Each rule that's proved is marked **Proved** below. It's also proved that planning a station, sharing its people among the rooms and finding the changes to offer always finish and never crash, though the last assumes that some library code works as its authors say.

No other rule is proved. In particular, these are only tested:

- **What you ask for.** The proofs start from a design, so they don't cover the fields, the buttons or the address.
- **What you see.** No proof reaches the drawing or any text on the page. The views' indexes are checked as they run, as is that no room is given more people than it holds. The look of the furniture and the colors of a count have only been checked by eye.
- **The figures.** The proofs take the table of parts and the constant in the formula for gravity as given.
- **The planner's choices.** The claims would allow any balance, any choice of the rooms that lose out, any offer, and a keep that moved other rooms.

[How it's tested](#how-its-tested) says how far the tests go.

## The rules

### The ring and its gravity

- There are 1 to 2,000 people, the radius is 50 to 250 m, and the spin is 0 to 6 rpm.
- The rim has two to four decks, from 75 m there's an inner ring, and there's always a hub. A ring's decks are 8 m apart. Every room is one segment, with 192 m² of floor.
- **Proved:** The rim has the radius that was asked for, no two decks are less than 8 m apart, and a deck's segments fit round it. A segment has at most one use, since its type holds one room or none.
- **Proved:** A room is only on a deck within its range of gravity, ends included. A deck's gravity is ω²r at its floor, rounded to the 0.01 g that the page shows. It's weaker higher up, so a top bunk can have less.
- **Proved:** No bedroom's floor has less than 0.70 g or more than 1.10 g, and no room is built where it would be useless or dangerous, such as a theater below 0.30 g or a dock above it. Those limits are a second list, in `is_hazard`. Many are wider than the table of parts, so they only catch a large slip in it.

### The parts

The figures here and in `is_hazard` are invented. A test compares this table with the one in site/src/rules/parts.stet, so a figure has to be changed in both.

| Part | Gravity | People a room serves | A room's weight | Kind |
|-|-|-:|-:|-|
| Bedrooms | 0.70–1.10 g | 16 | 40 t | vital |
| Air works | 0.00–1.50 g | 80 | 120 t | vital |
| Water tanks | 0.05–1.60 g | 100 | 600 t | vital |
| Farms | 0.20–1.20 g | 32 | 110 t | vital |
| Reactors | 0.00–0.60 g | 250 | 800 t | vital |
| Docks | 0.00–0.30 g | 500 | 200 t | vital |
| Clinics | 0.60–1.05 g | 200 | 50 t | vital |
| Canteens | 0.40–1.20 g | 60 | 50 t | comfort |
| Orchards | 0.45–1.10 g | 36 | 320 t | comfort |
| Pools | 0.30–1.10 g | 100 | 500 t | comfort |
| Schools | 0.80–1.05 g | 120 | 40 t | comfort |
| Workshops | 0.10–0.90 g | 80 | 160 t | comfort |
| Gyms | 0.90–1.60 g | 150 | 60 t | comfort |
| Theaters | 0.30–1.10 g | 200 | 60 t | comfort |
| Flying halls | 0.00–0.30 g | 1000 | 20 t | comfort |
| Observatories | 0.00–0.40 g | 1000 | 70 t | comfort |

- Any part can be unticked. A comfort has either **Enough for everyone** or a count from 1 to 99, and a vital part has no count. Emptying a count's field goes back to enough for everyone. The one that applies is lit in amber, and the other is a dashed outline.
- A count outlasts changes of population and unticking, and the floor that's needed follows it.
- **Proved:** Each ticked part asks for its count, or else for just enough rooms to serve everyone. Each of those rooms is either built or counted as left out, and no other room is built.
- **Proved:** No room is left out while a segment that suits it is empty.
- When space is short, kept rooms get their floor first. The vital parts share what's left in proportion to their needs, and the comforts come last, taking their turns alike whether or not they have counts. So people can be unhoused while a farm is on a deck that would suit a bedroom.

### People

- **Proved:** The beds plus the unhoused equal the population. If bedrooms are ticked, nobody is unhoused while a deck that suits them has an empty segment.
- Without bedrooms everyone is unhoused. No other part affects that count, except by taking space.
- **Proved:** By day and by night, the people in the rooms plus the unhoused equal the population. Nobody is in a vacant segment, no bedroom has more people than beds, and no other room has more than it has spots to draw them in.
- **Proved:** The station supports as many people as its scarcest vital part serves, up to the population. A part serves its rooms that were built, times the people that one room serves, so one that's unticked or has no room serves nobody. The station supports everyone just when all seven are ticked and none of their rooms is left out, and never while somebody is unhoused.

### Balance

- "Off balance" is the weight at the rim that would bring the rooms' center of mass onto the axle. There's no ballast. The wheel is called balanced if the figure shown is 10.0 t or less, and otherwise the report warns that it would wobble.
- Rooms fill the decks that suit them evenly. If that leaves the wheel more than 5 t off balance, it's laid out again with the heavy rooms near the axle, and the better of the two is used. So Regrow can change a room's deck.
- The heavy rooms are the reactors, tanks and pools. The search accepts up to 5 t more off balance to keep those of one part from bunching together.
- When the plan goes round kept rooms, the others go where they would with nothing kept, as far as they can. If the wheel is then more than 10 t off before rounding, they trade places until it's as true as the search can get it. They may change decks to do so, and heavy rooms may bunch.

### The report and its offers

- **Does it add up?** counts the beds, gives the balance and always says how many people the station supports. If that isn't everyone, it warns, and names the parts that set the limit, in the order of the table. If releasing every kept room would support more people, it says how many.
- **What wouldn't fit** warns of unticked parts. It lists the rooms that were left out and the kept rooms that wait, with the place of each that waits, and says why.
- **Proved:** The parts that set the limit are just the vital ones that serve exactly that few. The parts to warn of are just the vital ones that are unticked. The green "Nothing!" is earned just when all seven are ticked, no room is left out and no kept room waits, and then everyone is supported.
- An offered change makes every room fit, with the counts and kept rooms, and makes no further kept room wait. It's the smallest such change.

### Kept rooms

- On a segment's card, you can **Keep this room** or **Choose a part to keep**, and **Release** it again. A kept room has a pink frame and a pin, and an arrow points at it from outside the hull. **Kept rooms** lists them all, to visit or release.
- Any ticked part can be kept in a segment whose gravity suits it, in the place of whatever was kept there. Kept rooms are their part's first rooms and never extras, so if they're all kept already, another is refused.
- A kept room's place is its deck's name and its segment's number. Regrow, the dials and the ticks never move it, though they may move other rooms, and so may choosing a different part.
- Keeping the room that's already there changes no segment's use and not the balance, whatever was kept or chosen before, and even on a wheel that wobbles. The same goes for choosing its own part from the menu, and for releasing it straight away.
- Such a room is kept *as it grew*, and any other is *chosen*. The plan goes round just the chosen ones, so long as that leaves the other kept rooms in their places. When it doesn't, as after a Regrow, it goes round them all. If one more is then kept where it stands, the earlier ones count as chosen from then on.
- **Proved:** Every kept room is either in the segment where it was kept or *waiting*, and never both. Its reason for waiting is true: its deck or segment isn't there, the gravity doesn't suit it, its part is unticked, or all of the part's rooms are kept nearer the rim or at lower segment numbers on its deck. No segment counts as kept unless the design asks for that.
- The station is planned as if a waiting room had never been kept, so it doesn't stop another of its part from being kept. It returns by itself when the reason goes.

### Names and signs

- A kept room is named on its segment's card, even while it waits. The name takes effect when you press Enter or **Set name**, and an empty one removes it. One that isn't confirmed is forgotten on leaving the room. Two rooms may share a name.
- Spaces at the ends are dropped, and a run of them becomes one. Any of Unicode's spaces counts, such as a no-break one.
- What's left may be up to 20 code points, and each has to be a space, letter, mark, number, punctuation or symbol, so a tab won't do. The two zero-width joiners are allowed too, since Persian and emoji such as 👩‍🚀 need them, but something has to be visible. The length and the characters are checked on every call that makes a name.
- Any other name is refused with the reason. The room has its old name still, and what you typed stays in the field to be put right.
- A name stays with its kept room, character for character, until the room is released or a different part is kept in its place. It's only ever shown as text, and never moves a room or changes a figure or an offer.
- **Proved:** The step that names a room changes only that name in the design. The step that keeps a room leaves its name if the part is the same, drops it if not, and touches no other name.
- A name is on the room's card, in the list of kept rooms and in the room's line while it waits, beside the part and the place. It's also on a sign, by Day and Night, from outside and inside.
- **Proved:** Each kept room is listed with its own name, waiting or not. A segment's sign and title get the name of the kept room that stands there, and never a waiting room's.
- A sign has the room's pin, and hangs from the ceiling above the top bunks. In the hub it's under the floor, where there's more length. It's drawn to scale, so from outside it takes a zoom to read.
- A long name is narrowed to fit its room. If that would make it hard to read, its sign reaches over its neighbors during a visit. At 1366x768 the whole name is then easy to read.

### The address and links

- The whole design is kept in the address, with its counts, its names and its kept rooms, waiting or not. So it outlasts a reload, and the address always opens the station that's shown.
- A link has counts as `counts=pool.1-gym.2`, and kept rooms as `kept=pool.rim1.4.9-docks.hub.1`. Those that were kept as they grew are also in `grown=rim1.9-hub.1`. Each name follows its one segment, as in `#rim1.4=Blue%20Lagoon&hub.1=Gate`. A server isn't sent what follows the `#`, so any number of names still opens. The top of site/src/link.stet has the whole form.
- An old link still opens the same station, with the same rooms in the same places, and the same names and report.
- The browser's **Back** button undoes a preset, an offered change, a keep, a release, a naming, Enough for everyone, a Regrow or an Undo.
- A preset clears the counts, kept rooms and names. **Undo** restores them, and is offered unless the design was itself a preset.
- In a link, a count, kept room or name that can't be read is dropped, and the rest stands. So is a name that would be refused, and its room stays kept. A deck that no ring has, such as Rim 5, can't be read, and nor can a name with a broken `%` escape, but a room whose segment is too high waits.
- Of two counts for one part, two rooms kept in one place or two names for one room, the first good one stands.

### On the screen

- A number counts as you type it, and zeros at the end of its decimals make no difference. One that's between steps or out of range is refused and keeps the design, and the message says what the field takes.
- By Day or Night, the beds that can be seen plus the unhoused equal the population.
- While a slider is moving, the furniture and residents aren't drawn, which keeps it quick.
- In any window at least 320 px wide and 560 px high, a visit brings the room and its sign into view, upright, close and clear of the card, however much that says. The card is under the picture, which gets lower to make way for it. The page scrolls to show both, and the toolbar too if there's space and the visit began from a list. A card that's still too long scrolls by itself.
- Good news and warnings differ in their words, and not only in color. At 1366x768 the bed sum, the people supported and the balance are in sight without scrolling.
- Everything works by keyboard and on a phone. A side column shows when there's more to scroll to, and the Weight view has a key from color to tonnes.

### In a file or on paper

- A saved drawing is always the finished one, with the whole wheel, even during a visit.
- It says how many people are waiting for a bed, and has the decks' names and gravities and the scale. They're upright and true, and hide no bed or sign. By Day or Night, the beds that can be seen plus those people equal the population.
- Each of its signs is whole, narrowed to its own room and clear of the others.
- On paper, with backgrounds on or off, all text outside the picture has a contrast of at least 4.5 to 1, except on disabled controls.

## Limits

- Stet's pages are experimental, and this one has been tried only in Chromium.
- The balance comes from a search, which may miss the best arrangement. A station is only expected to come within 10 t if it has every vital part, no room left out, and no counts or kept rooms, since those can make a balance impossible.
- No offer changes the population together with another dial, even if that would work. So nothing is offered if neither another radius and spin nor fewer people alone would do. Nothing is offered for a room that only waits.
- Kept bedrooms are the first, so they have 16 beds each. Keeping the part-empty bedroom fills it, and another takes its turn.
- Releasing a room after a Regrow or a turn of a dial may move others, and so may releasing one that counts as chosen.
- A waiting room whose segment is gone has no card. It keeps its name, but can't be visited or renamed until the segment is back.
- Whether a name is visible goes by Unicode's classes, and not by its look, so blank Braille cells and heavily stacked accents are taken. A flag such as Scotland's is refused, since it's spelled with characters that don't print.
- On the page, a deck label's line may cross a sign.
- The Gravity and Weight views lay a strong tint and a figure over each room, so they're no good for counting beds.

## How it's tested

    stet prove           # proves the claims, which are in site/src/rules
    stet test            # runs the tests
    stet test --scripts  # also runs the scripts in test/, with node and Chromium
    stet release         # writes the site to site/dist

**The planner** is tested on generated designs.

- The rooms that are left out are compared with a model that tries every set of decks, so no rearrangement of the rooms that aren't kept would make space for one. The gravity is compared with the formula in ordinary units at every radius and spin.
- The presets come within a tonne of balance. Stations with every vital part, space for every room and nothing kept have their heavy rooms spread round the wheel, and without counts they come within 10 t. A few with kept rooms are checked too, up to a city with all its pools and tanks on one side. The verdict is tried on both sides of 10.0 t.
- Each offer is carried out, and a change of one dial is compared with every other setting of it. The people supported are compared with a slow count, with the kept rooms released too, and never outnumber the beds.
- Rooms are kept where they stand, through the link, between Regrows, dials, counts, choices and releases. So is every room of three designs, of which one wobbles. A plan is also compared with one that has no waiting rooms, and one that has no names.
- Two hundred old links, half of them with kept rooms, are compared with the rooms, places and offers that were recorded for them.

**The page's tests** work the controls, including the example above, and read back the figures, lists and tables. After each kind of change they reopen the address, and they press Back after each button.

They also measure the SVG of nine designs, including the largest ring, a crowded one, one with beds in the hub and one with kept rooms. The segments, gravity, beds, residents, furniture, marks, balance and people supported are checked against what's drawn. The shapes of the rooms and bunks are measured on a deck of every radius, and for one design the browser's layout of each bed is compared with the markup. The signs are measured with every room of four designs named, and in drawings that are saved on a visit to each deck of two.

**The scripts** look at the built site's pixels and colors, and at what covers what. They're in JavaScript because Stet's page tests can't read those. They would miss a style that holds only in some other state or screen.

| Script in test/ | What it checks |
|-|-|
| beds_in_designs.mjs | It counts the beds in screenshots of eight designs, from 50 to 250 m. A bed counts if more than half of its mattress and blanket looks as the unstyled markup does, and none counts if an animation outlasts 3 s. |
| beds_on_screens.mjs | It counts the Outpost's beds on five kinds of screen, and a crowded station's on screens as narrow as 320 px. |
| beds_in_use.mjs | It counts the Outpost's beds by night, under the pointer and paused in a turn, and one bedroom's from inside. |
| kept_beds.mjs | It counts the beds with every bedroom kept: in the opening design by day and night, at 250 m, and in the hub. |
| hidden_beds.mjs | It plants twelve styles that hide beds, and each has to lower the count. |
| signs.mjs | It finds each letter of a sign, in type of at least 15 px, on six visits at 1366x768. It also counts the beds with every bedroom named, and opens the saved drawing as strict XML. |
| saved_drawings.mjs | It opens six files with no style sheet, from 50 to 250 m and with every room named, and measures their beds, labels, scale and signs. |
| printing.mjs | It works out the contrast of the text on paper, in five states of the page and on two widths of sheet. |
| visits.mjs | In 18 windows from 320x560 to 2560x1440, it finds nothing over the room or the widest sign: on arriving, after a refused name, and with the focus on each control of a card that says far too much. |

## The code

In site/src, rules/ plans the station and has no vars or views. Start there with station.stet, which is the finished plan, and planner.stet, which makes it. interiors/ has a flat sketch of each room, drawing/ bends those round the wheel, and panels/ has the controls and reports. state.stet keeps the design in the address, camera.stet holds where you're looking, and saving.stet makes the file. The tests share helpers.tests and rules/samples.tests.

The page uses Stet's look, icons, toasts, menus, extra/zoomable and extra/data_table. It leaves out widgets/tabs, since the four views tint one picture and have no panels of their own; widgets/tooltips, since a room's card says the same and works by touch; widgets/combobox, since a card has too few choices to need typing; and extra/panes, since the picture is square and the columns have to reflow on a phone.
