# An Inquiry into the Leftovers

Three hundred neighbours broke their fast at one table, ate until they were full, and carried home
more food than they had declared. This page is the official inquiry, in cut paper.

- **Scroll** to walk along Quince Street as the sun sets, and then to see the evidence.
- **Tap any dish,** on the table or in a chart, to follow its journey. "Follow a dish" lists all 51,
  and works by keyboard. Escape, or scrolling on, returns to the report.
- **Name the cook** when you're asked. Each of the three exhibits has a clue.
- **Open another case** at the end, or put `?seed=42` in the address. Seeds run from 1 to 9999.

If your device asks for less motion, each scene is a still picture.

It's written in Stet, whose pages are experimental, and has only been tried in Chromium. It needs
Node 22.15 or later, and its page tests need Chromium.

    stet run --watch    # serves the page
    stet prove          # proves the claims
    stet test           # runs the tests
    stet release        # writes the site to site/dist

## The rules that it keeps

**Proved**

- Nobody eats from any dish before sunset.
- No food appears in a dish or vanishes from it, and every dish ends the evening empty.
- The books balance. For each kind of food and each course, what was declared plus what went
  unrecorded equals what was eaten plus what was carried home.
- Each seed has a different cook from the seed before it. There are twelve cooks, so they do recur.
- No two kitchens have the same date, garnish and bread. So if the unrecorded foods are exactly one
  kitchen's three, the figures clear every cook but her. That they are is only tested.
- Given enough leftovers, each household's share is more than it declared, and the shares use them
  all. That there are enough, and that the parcels match the shares, is only tested.

The proofs don't say that a simulation finishes without a panic. The next tests do.

**Tested on every one of the 9,999 evenings**

- There are three hundred neighbours, and each household eats until it's full.
- Each household carries home more dates, more cooking and more bread than it declared.
- Every unrecorded dish is of the secret cook's kind.
- The Inquiry, using only the figures that the reader sees, clears eleven cooks and finds the right one.

**Tested in the browser, on a few evenings**

- The bars, ribbons, scales, tables, journeys and captions' figures match the simulated dishes.
- The three tables and the line-up are enough to name the cook, for each of the twelve.
- The ribbons converge on her window.
- Scrolling, following a dish, interrupting it, naming a cook, changing the case, and a phone's screen.

The gossip about each suspect is written by hand, and isn't simulated. The towers of tubs are only
roughly to scale, and a dish is drawn full however much is left. Nothing checks that the jokes are
about generosity.

## Where things are

In site/src:

| Folder | What it has |
|-|-|
| rules | The simulated evening, its books and the deduction, with all of the claims |
| art | The paper shapes, as plain functions |
| story | The scenes, the camera, how a dish moves, and the dossiers |
| state | The case, the reader's place and answer, and the dish that's being followed |
| stage, exhibits, report | The views of the street, the charts and the captions |

## Stet's parts

It uses the starter's look, icons, widgets/dialog, and extra/data_table for every table. It leaves
out extra/zoomable, since the story moves the camera and a drag has to scroll; widgets/tooltips,
since the charts print their figures and a finger can't hover; and widgets/shortcuts, since its only
key is Escape.
