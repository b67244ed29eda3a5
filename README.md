# An Inquiry into the Leftovers

Three hundred neighbours broke their fast at one table, ate until they were full, and carried home
more food than they had declared. This page is the official inquiry, in cut paper. You scroll along
Quince Street and through the evidence, and can work out who the secret cook is before the Inquiry
names her. Each of its 9,999 cases is one simulated evening.

## Run it, and read a case

The page is written in Stet, and needs Node 22.15 or later. This serves it:

    stet run --watch

1. Open <http://127.0.0.1:8080/?seed=1446>, and scroll. The sun sets, and the street eats.
2. Each of the three exhibits has a table, in which one food doesn't add up. At "Rather a lot
   remains", 337 Sukkari dates were declared, but 278 were eaten and 848 went home. The other two
   are Mint and Flatbread.
3. At "The reader is invited to assist", only one cook's tag has all three. Press "Lalla Zohra,
   No. 8", and read on to "You named her correctly."

There's a second way to her. Knock at all twelve doors, and match the times in your notebook against
the times when the pots arrived. She alone has no alibi.

These commands check it and release it. The page tests need Chromium.

    stet prove           # proves the claims
    stet test --scripts  # runs the tests, and a few of them again with a font of 24
    slow/every_font.sh   # runs the tests of fonts at each size from 17 to 24
    stet release         # writes the site to site/dist

## Its rules

### The evening

- There are three hundred neighbours, in twelve households of different families.
- Nobody eats before sunset. Each household then eats exactly until it's full, which is at least a
  date, a helping and half a loaf a head. It carries home more of each than it declared.
- No food appears in a dish or vanishes from it, no dish is set down where another stands, and every
  dish ends the evening empty.
- Each kitchen serves just its own kind of date, garnish and bread. Every unrecorded dish is of the
  secret cook's kind, and in each course she made more than the whole street could eat.
- The books balance. For each food and each course, what was declared plus what went unrecorded
  equals what was eaten plus what was carried home.
- The cook's three foods fail to add up, and no others do. The Inquiry finds her and never clears
  her. It clears each of the other eleven by a food that they serve and she doesn't.
- Each case has a different cook from the one before it. There are twelve cooks, so they do recur.

### The secret

The cook is revealed at "Loose ends". Until then, the street and the camera don't give her away, and a
call or the notebook points to her only by the sightings' minutes and the kinds of food. Only those
whom the Inquiry clears are stamped, and only the false leads until you've scrolled past the
question. Tab never jumps to the answer.

Before the reveal, all twelve gifts and places go by the declared dishes alone, though a card's words
are the same. From then on the unrecorded dishes count as hers, which puts her 1st, and can move
others down. The cards and the notebook then mark the alibis, a card says whose window an unrecorded
dish came from, and a call on her shows the pots on her sill.

### Cases, and what the page remembers

- You open another case at the end of a report, or by its `?seed=` in the address, from 1 to 9999.
- You come back to a case at the scene where you last left it in that tab, whether by Back, Forward,
  a reload or its address. Changing the window or the font doesn't move your place. "Open the case"
  and a new tab start at the title, and so does a case whose place the page can't know.
- You may change your answer, even after the reveal. Your answer and your notebook last until you
  close the tab, or open that case again from the end of a report.
- An address with no such case always opens at the title of case 1446, and says "There is no such
  case". That leaves case 1446's place, answer and notebook alone. Reading on past the title is
  reading case 1446, and moves its place.

### Calls and journeys

- Tap any dish, on the table or in a chart, to follow its journey. From "The discrepancy" on, tap a
  front door or a number under a chart to call there. "Follow a dish" lists all 51 dishes, "Knock at
  a door" lists all twelve doors, and both work by keyboard.
- Neither a call nor a journey moves your place, and a call stamps nobody.
- Escape or "Back to the report" ends either. The focus goes back to "Read your notebook", "Knock at
  a door" or "Follow a dish", if one of them began it. If several were used, it's the first.
- Scrolling on, by wheel, finger or scroll bar, also ends either. Even a nudge into another scene
  ends a call.
- While a card is open, Home, End, Page Up, Page Down, Space and the up and down arrows scroll it,
  and never the report. Space still presses a focused button, and an open notebook or list keeps its
  own keys.
- A journey's list opens with the pictured stop in sight. Once a key has scrolled the list, it stops
  following the dish until you press Play or a stop.

### A household's card

A call shows the house at 21:00, with its account, its gift and its statement.

- **The account** gives what the household declared, ate and carried home. It has a line for each
  parcel, by course and then largest first, with ties in the register's order. Only a parcel from
  its own declared dish is marked as returned. Each leads to its dish's journey, and once doors
  answer, a journey's "Sent home" leads back to the doors.
- **The gift** is told in two sentences, between the table and "Carried home". It's the dates,
  helpings and loaves that the other eleven households ate or carried home from the dishes that her
  kitchen made. What her own household ate or had returned isn't a gift, and nor is passing on
  somebody else's dish.
- **Her place** goes by those three added together, most first, among all twelve kitchens, whichever
  doors you've called at. Equal totals share a place, so two at "joint 3rd" are followed by 5th.
  Everyone apologises.
- **The statement** has two sightings, by time, of two cooks other than its own. No kindness is told
  twice in an evening. Every cook is sighted twice, at different minutes, from the first pot's to
  the last's. Each innocent cook has one alibi, which is a sighting at the very minute when a pot
  arrived. Every other sighting is at least two minutes from the arrival of every unrecorded dish.
  So the sightings alone clear exactly the eleven innocent cooks.
- **The notebook** opens from a card or at the question. It has the sightings from the doors that
  you've called at, by cook and then by time, and leads to the doors that remain.

### The pictures

- A dish on the table, or in a journey, is drawn by what's left in it at the minute on the clock.
  It's full with over two thirds of what it came with, half with over a third, and has a little with
  any less. It's empty from 20:52, when the tubs appear, and a pot or a tagine keeps its lid on until
  then. The dishes in the charts are always full, since they carry the clues, and so are the two pots
  on the cook's sill.
- Where ribbons end together, their dishes are set apart, and each ribbon runs on from its last knot
  to its own dish. At 1280 by 800 or 390 by 800, none that's in full colour covers another, even one
  of the faded dishes, which move aside when the pots appear.
- Where the bars are too thin for their figures, as on a phone, a household's two figures stand above
  both of its bars.
- If your device asks for less motion, each scene is a still picture, and a journey opens at its last
  stop.

### Windows and fonts

- In any window, Space, Page Down and Page Up bring every line of every caption into sight.
- The smallest wide window is 400 by 240. In one that's under 568 across or under 300 high, as when
  you zoom in, each picture and its caption take turns as you scroll.
- The browser's font may be from 16 to 24, in wide windows from 640 by 330 up. The captions, the
  cards, the clock and the charts' headings and keys grow with it, but a chart's own figures are
  sized by the window. Each chart can still be seen whole, and each card keeps its buttons.
- A larger font needs a larger window for the same layout. At 24, the picture and its caption take
  turns under 852 across or 450 high.

### What isn't promised

- Stet's pages are experimental, and this one has only been tried in Chromium.
- Printing isn't promised. Nor is a legible line-up in a small, nearly square window, such as 480 by
  500, or the layout with a font over 16 in a tall window or in one under 640 by 330.
- The register gives each dish's kind from the start, so a keen reader can collect the clues early.
  The whole report is one page, so a search of it finds the answer.
- In a window with less sky than 390 by 800 has, one dish may lie over another, which can still be
  followed by its ribbon or from the register. In a crowd, a ribbon may pass behind another dish.
- The gossip about each suspect is written by hand, and isn't simulated. The towers of tubs are only
  roughly to scale. Nothing checks that the jokes are about generosity.

## What is proved, and what is only tested

The proofs cover what's worked out, for every evening. What's on the screen is only tested, in a
browser and on a few cases.

**The evening.** Every rule under that heading is proved. That no dish is set down on another is
proved in the order in which the simulation moves them, and not by the times on the clock. It's also
proved that the street's books, each household's, the portions in the bars and the clock's count are
sums of the dishes' own records.

The proofs don't say that a simulation finishes. It checks some things as it runs, and would panic:
that there's enough food to fill everyone and send them home with more, that a dish's stops are in
order, that there's room for it on the table, that the exhibits leave someone uncleared, and that
there are two minutes well clear of every arrival. A test of all 9,999 evenings shows that none
panics. These are only tested, also on all of them:

- There are four false leads. Then five cooks are cleared by their dates, and two by their garnish.
- The captions' fixed words are true: everyone has one date at sunset, nothing moves before 19:00,
  each declared dish starts at its own door, and 4 plates, 8 pots and 3 baskets go unrecorded.
- The twelve households' books add up to the street's, and no dish sends a household two parcels.
- All eating is over before the tubs appear, and every dish has something left to put in them.
- The cooks, amounts, times and routes haven't changed since they were published.

**The secret.** The rule about who may be stamped is proved, but that they get their stamps is only
tested. It's proved that no unrecorded dish affects a gift or a place while the cook is unknown, and
that the camera and the open window don't use her name before "Loose ends". That last proof assumes
four false leads, and they could still find her from the list of who's cleared. So it's only tested
that the page reveals her at "Loose ends", and that no picture, caption, card, list or key does so
sooner. On generated evenings, the amounts, the routes, who saw whom doing what, and the early gifts
and places are tested to be the same whoever the cook is. For each of the twelve cooks, the page's
tables and line-up are tested to be enough to name her.

**A household's card.** It's proved that an account lists just the dishes that sent the household
something, with their kinds and amounts, by course and then largest first. The rules of gifts and
places are proved too: a dish counts for one kitchen at most, and nobody is placed behind, or level
with, someone who gave less. So is that a statement and the notebook pick out just their own doors'
sightings, in order, that each innocent cook has an alibi, and that the secret cook is never sighted
within a minute of an unrecorded dish's arrival. The other rules of the sightings are only tested, on
every evening, and so is that she ends up 1st on her own. The gifts and places are also compared with
a separate count on every evening. That the page remembers your calls is only tested.

**The pictures.** The thirds by which a dish is drawn are proved. So is that none looks eaten from
before sunset, refills, or looks empty while it holds food. That the ribbons' dishes stand apart,
inside the two windows, is only tested, on every evening. The charts, tables, register, clock and
captions are compared with the dishes on seven evenings, five of them extremes. Other tests check the
captions' reasoning for each cook, and that crowded dishes and portions take their own taps.

**Cases, calls and journeys.** These are only tested, by pointer and by keyboard. The tests include
random runs of Back, Forward, reloads and resizes, and a browser that won't save anything.

**Windows and fonts.** These are only tested, in wide and tall windows of many sizes. The usual
tests have a font of 16, and try the question, the dates and a call's buttons at 24.
slow/every_font.sh tries every chart, caption and card at the other sizes. Changing the font while
the page is open has only been tried by hand.

## Where things are

The style sheets are in site/styles, and the code is in site/src.

| Folder | What it has |
|-|-|
| rules | The simulated evening, its books, gifts, sightings and deduction, with most of the claims |
| art | The paper shapes, as plain functions |
| story | The scenes, the camera, how a dish moves, and the dossiers |
| state | The case, the reader's place and progress, the window, and the open call or journey |
| stage, exhibits, report | The views of the street, the charts, and the captions, cards and dialogs |
| layout | The tests of windows and fonts |

The other page tests are at the top of site/src, and their helpers are in reader.tests and
sight.tests. A view that could point to the secret cook must get her from `progress.known_cook`,
which is empty until the reveal.

The page uses Stet's look, icons, widgets/dialog, and extra/data_table for every table. It leaves out
extra/zoomable, since the story moves the camera and a drag has to scroll; widgets/tooltips, since
the charts print their figures and a finger can't hover; widgets/tabs, since a call's card is read
from top to bottom; and widgets/shortcuts, since its only keys are Escape and those that scroll.
