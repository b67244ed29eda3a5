# An Inquiry into the Leftovers

Three hundred neighbours broke their fast at one table, ate until they were full, and carried home
more food than they had declared. This page is the official inquiry, in cut paper.

- **Scroll** to walk along Quince Street as the sun sets, and then to see the evidence. Space, Page
  Down and Page Up bring every line of every caption into sight, in any window.
- **Tap any dish,** on the table or in a chart, to follow its journey. "Follow a dish" lists all 51,
  and works by keyboard. Escape, or scrolling on, returns to the report.
- **Knock at a door,** from "The discrepancy" on. Tap a front door or a number under a chart, or use
  "Knock at a door", which lists all twelve and works by keyboard. Escape, or scrolling on, returns
  to the report, and so does even a nudge into another scene. A call stamps nobody, and doesn't move
  your place.
- **While a call or a journey is open,** Home, End, Page Up, Page Down, Space and the up and down
  arrows scroll its card, and never the report. Space still presses a focused button, and an open
  notebook or list keeps its own keys. "Scrolling on" is by wheel, finger or scroll bar. Once a key
  has scrolled a journey's list, it stops following the dish until you press Play or a stop.
- **Escape or "Back to the report"** gives the focus back to "Read your notebook", "Knock at a door"
  or "Follow a dish", if one of them began the call or journey, and leaves the report where it is.
  If several were used along the way, it's the first.
- **Name the cook** when you're asked. Each of the three exhibits has a clue. You may change your
  answer, even after the reveal. It lasts until you close the tab, or open that case again from the
  end of a report.
- **Open another case** at the end, or put `?seed=42` in the address. Seeds run from 1 to 9999.
  An address with any other always opens at the title of case 1446, and says "There is no such
  case". That leaves case 1446's place, answer and notebook alone. Reading on past the title is
  reading case 1446, and moves its place.
- **Come back to a case,** by Back, Forward, a reload or its address, and you're at the scene where
  you last left it in that tab, whatever has happened to the window. "Open the case" and a new tab
  start at the title, and so does a case whose place the page can't know.

A call shows the house at 21:00, and its card has the household's account and its statement.

- **The account** gives what the household declared, ate and carried home. Its parcels are listed by
  course and then largest first, with ties in the register's order. Only a parcel from its own
  declared dish is marked as returned. Each leads to its dish's journey, and once doors answer, a
  journey's "Sent home" leads back to the doors.
- **The gift** is told in two sentences, between the table and "Carried home". It's the dates,
  helpings and loaves that the other eleven households ate or carried home from the dishes that her
  kitchen made. What her own household ate or had returned isn't a gift, and nor is passing on
  somebody else's dish.
- **Her place** goes by those three added together, most first, among all twelve kitchens, whichever
  doors you've called at. Equal totals share a place, so two at "joint 3rd" are followed by 5th.
  Everyone apologises.
- **The statement** has two sightings, of two cooks other than its own, and no kindness is told
  twice in an evening. Every cook is sighted twice, at different minutes, from the first pot's to
  the last's. Each innocent cook has one alibi, which is a sighting at the very minute when a pot
  arrived. Every other sighting is at least two minutes from the arrival of every unrecorded dish.
  So the sightings alone clear exactly the eleven innocent cooks.
- **The notebook** gathers the sightings from the doors that you've called at, by cook and then by
  time, and leads to the doors that remain. It opens from a card or at the question, and lasts as
  your answer does.
- **Until "Loose ends",** a call or the notebook points to the secret cook only by the sightings'
  minutes and the kinds of food. So all twelve gifts and places go by the declared dishes alone,
  though the card's words are the same. From then on the unrecorded dishes count as hers, which puts
  her 1st, and can move others down. The cards and the notebook then mark the alibis, a card says
  whose window the unrecorded parcels came from, and a call on her shows the pots on her sill.

Where ribbons end together, their dishes are set apart, and each ribbon runs on from its last knot
to its own dish. At 1280 by 800 or 390 by 800, none that's in full colour covers another. That
includes the faded dishes, which move aside when the pots appear.

A dish on the table, or in a journey, is drawn by what's left in it at the minute on the clock. It's
full with over two thirds of what it came with, half with over a third, and has a little with
anything less. It's empty from 20:52, when the tubs appear. A pot or a tagine keeps its lid on until
then. Dishes in the charts are always drawn full, since they carry the clues, and so are the two pots
on the cook's sill.

The smallest wide window is **400 by 240**. In one that's under 568 across or under 300 high, as when
you zoom in, each picture and its caption take turns as you scroll. Where the bars are too thin for
their figures, as on a phone, a household's two figures stand above both of its bars.

The browser's **font may be from 16 to 24, in wide windows from 640 by 330 up.** The captions, the
cards, the clock and the charts' headings and keys grow with it. Each chart can still be seen whole,
and each card keeps its buttons. A larger font needs a larger window for the same layout, so at 24
the picture and its caption take turns under 852 across or 450 high. A chart's own figures are sized
by the window, and not by the font. Changing the font doesn't move your place.

If your device asks for less motion, each scene is a still picture, and a journey opens at its last
stop. Either way, its list opens with the pictured stop in sight.

It's written in Stet, whose pages are experimental, and has only been tried in Chromium. It needs
Node 22.15 or later, and its page tests need Chromium.

    stet run --watch    # serves the page
    stet prove          # proves the claims
    stet test           # runs the tests, and with --scripts a few more with a font of 24
    slow/every_font.sh  # runs the tests of fonts at each size from 17 to 24
    stet release        # writes the site to site/dist

## The rules that it keeps

**Proved of every evening**

- There are three hundred neighbours, in twelve households of different families.
- Nobody eats from any dish before sunset.
- No food appears in a dish or vanishes from it, and every dish ends the evening empty.
- No dish is set down where another stands. That's proved in the order in which the simulation moves
  them. That the times on the clock follow the same order isn't proved.
- Each household eats exactly until it's full, which is at least a date, a helping and half a loaf
  a head.
- Each household's parcels hold more dates, more cooking and more bread than its declared dishes did.
- Each kitchen serves just its own kind of date, garnish and bread, and every unrecorded dish is of
  the secret cook's kind. In each course, she made more than the whole street could eat.
- The books balance. For each kind of food and each course, what was declared plus what went
  unrecorded equals what was eaten plus what was carried home.
- The street's books, each household's books, the portions in the bars and the clock's count of
  what has been eaten are all sums of the dishes' own records.
- The cook's three foods fail to add up, and no others do. The Inquiry finds her and never clears
  her. It clears each of the other eleven by a food that they serve and she doesn't.
- Each of the eleven innocent cooks is sighted at the minute when an unrecorded pot arrived. The
  secret cook never is, nor within a minute of any unrecorded dish's arrival.
- A household's list of parcels has a line for each dish that it was sent something from, and no
  others. Each gives the kind and the amount sent. They go by course, and then largest first.
- A kitchen's gift is just what left its dishes, less what its own household ate or had returned.
  A dish counts for one kitchen at most. Until the cook is revealed, the unrecorded dishes count for
  nobody, and affect no gift or place.
- A kitchen's place is one more than the number that gave more. Equal totals are joint, and no
  others are. Nobody is placed behind, or level with, someone who gave less.
- A statement has just the sightings that its household reported, by time. The notebook has just
  those from the doors that you've called at, by cook and then by time.
- Each seed has a different cook from the seed before it. There are twelve cooks, so they do recur.

**Proved of the story**

- A dish is full with over two thirds left, half with over a third, and has a little with any less.
  None looks eaten from before sunset, refills, or looks empty while it still holds food.
- Only those whom the Inquiry clears are stamped, and only the false leads until you've scrolled
  past the question. That they do get their stamps is only tested.
- Until "Loose ends", the camera's path and the choice of open window don't use the cook's name.
  They could still find her from the list of who's cleared, so it's only tested that they keep her
  secret, and that a call does. The proof assumes four false leads, which is tested on every evening.

**Where the proofs stop**

The proofs cover what's worked out, and not what's on the screen. It's only tested that the page
shows the right figures and pictures, remembers the doors that you've called at, and starts counting
the unrecorded dishes as the cook's at "Loose ends".

Nor do they say that a simulation finishes. Some things are checked as it runs, and would panic:
that there's enough food to fill everyone and to send them home with more, that a dish's stops are
in order, that there's room for it on the table, that the exhibits leave someone uncleared, and that
there are two minutes well clear of every arrival. The next tests show that no evening panics.

**Tested on every one of the 9,999 evenings**

- There are four false leads. Then five cooks are cleared by their dates, and two by their garnish.
- What the captions say of the dishes in fixed words is true: one date each at sunset, nothing moved
  before 19:00, each declared dish starts at its own door, and 4 plates, 8 pots and 3 baskets come
  through the window.
- The twelve households' books add up to the street's.
- All eating is over before the tubs appear, and every dish has something left to put in them.
- The cooks, amounts, times and routes haven't changed since they were published.
- The sightings keep every rule under "The statement", above.
- No dish sends one household two parcels, so a card's lines are the parcels themselves.
- The gifts and places match a separate count of every mouthful and parcel, before the reveal and
  after it. Afterwards, the secret cook is 1st on her own.
- At 1280 by 800 and 390 by 800, the places that are worked out for the dishes on the three ribbon
  charts keep each one that's in full colour clear of all the others, and inside the window.

On generated evenings, the amounts and the dishes' routes are the same whoever the cook is. So is
who saw whom, and doing what, and so are the gifts and places before the reveal.

**Tested in the browser**

- On seven evenings, five of them extremes: the bars, ribbons, scales, tables, register, clock and
  captions' figures match the simulated dishes.
- On an evening for each of the twelve cooks: the captions' reasoning agrees with their tables, and
  the three tables and the line-up are enough to name her.
- On five evenings: the caption says how many dates should remain, even if more were eaten than
  declared.
- On one or two evenings: her house, the mentions of her name, the register, the fifteen unrecorded
  journeys and scrolling with motion on don't give her away early, and then the ribbons converge on
  her window.
- Mostly on case 7: scrolling, following a dish, interrupting it, naming a cook, changing the case,
  and a phone's screen, held either way.
- On cases 7 to 9: the reader's place survives resizing the window, Back, Forward, a reload, another
  address and the register. Tab never jumps to the answer. The reader's own answer survives a reload,
  Back and Forward.
- Mostly on case 1446: dishes are drawn by what's left in them, are all emptied as the tubs appear,
  and can still be tapped.
- On case 7, in nine small wide windows from 400 by 240 up: each caption fits and clears the clock,
  each chart can be seen with its legend, and a journey shows its dish. On case 1446, the cook can be
  named in the smallest.
- On two evenings with the widest figures, in eight windows: each figure over the dates and the
  bread is above its own bar, and clear of the bars, the other figures and the legend.
- On one or two evenings: each portion that went home, each dish on a crowded table, and six dishes
  at the ends of crowded ribbons take their own taps.
- On case 1446 at 1280 by 800, and 2718 at 390 by 800: the dishes on the ribbon charts are drawn
  apart, each on the end of its ribbon, and all twelve declared ones take their own taps.
- On two evenings, all twelve cards' accounts match the simulated dishes. On case 1446, so do all
  twelve statements and the notebook, which are marked only from "Loose ends" on.
- On cases 8, 1446 and 2718: cards give the right gifts and places, with ties. On case 1446, all
  twelve count only declared dishes just before "Loose ends", and scrolling back hides her again.
- On one or two evenings: starting a call by door, number, list, keyboard, journey and notebook,
  ending it, and that neither her card nor her window gives her away early.
- On cases 8 and 9: the notebook survives a reload and Back, and is emptied by "Open the case".
- On case 2718: the cook, the card, the clock and its buttons keep clear of each other in ten
  windows. In two, all of a card and of the full notebook can be read, and it's enough to name her.
- On case 1446, in six windows: Space, Page Down and Page Up each show every line of all 22
  captions. In 21 windows, a page keeps a whole line of the last in sight.
- On case 1446: after each of twelve kinds of press, the keys that scroll move the card and not the
  report. In three windows, the focus goes back to the button that began a call or a journey.
- However an address with no such case is come to, it shows its title and its warning, and only
  reading on moves case 1446's place. Opening it keeps that case's answer and notebook.
- On case 1446, in twelve wide windows: each chart can be seen whole with its heading and key, and
  captions and cards hold all that's in them. The gate tries that with a font of 16, and with 24 it
  tries the question, the dates and a call's buttons. slow/every_font.sh tries it all from 17 to 24.
  Changing the font while the page is open has only been tried by hand.

**Not promised**

Printing isn't promised. Nor is a legible line-up in a small, nearly square window, such as 480 by
500, or the layout with a font over 16 in a tall window or in one under 640 by 330.

The register gives each dish's kind from the start, so a keen reader can collect the clues early.
The whole report is one page, so a search of it finds the answer. The gossip about each suspect is
written by hand, and isn't simulated. The towers of tubs are only roughly to scale. Nothing checks
that the jokes are about generosity.

In a window with less sky than 390 by 800 has, one dish may still lie over another, which can be
followed by its ribbon or from the register. In a crowd, a ribbon may pass behind another dish on
the way to its own.

## Where things are

In site/src:

| Folder | What it has |
|-|-|
| rules | The simulated evening, its books, gifts, sightings and deduction, with most of the claims |
| art | The paper shapes, as plain functions |
| story | The scenes, the camera, how a dish moves, and the dossiers |
| state | The case, the reader's place, answer and calls, the dish that's being followed, and where the focus returns |
| stage, exhibits, report | The views of the street, the charts and the captions |

## Stet's parts

It uses the starter's look, icons, widgets/dialog, and extra/data_table for every table. It leaves
out extra/zoomable, since the story moves the camera and a drag has to scroll; widgets/tooltips,
since the charts print their figures and a finger can't hover; widgets/tabs, since a call's card is
read from top to bottom; and widgets/shortcuts, since its only keys are Escape and those that scroll,
with no commands to list.
