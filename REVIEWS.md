# Reviews

## 2027-01-08, at 1a0c09a

Three small bugs, and no wrong figure, panic or lost answer. All was seen in the built site, in
Chromium.

### What was tried

- On ten cases, among them 1 and 9999: all 51 journeys were read off the page and added up apart from
  its code. Every card's account, parcels, gift and place agreed with them, before the reveal and
  after it, and the sightings left just the cook.
- Answers, notebooks and places, through Back, Forward, reloads, resizes, pages that the browser had
  kept in memory, and one case at two points in the history.
- Odd case numbers, in the address and in the form. Sorting the register, and then following a dish.
- The keyboard alone, and some 500 random taps, keys and scrolls with motion on.
- Some twenty windows from 260 by 443 to 2560 by 1080, with touch or with a scroll bar.
- On all 9,999 evenings: by the clock, no dish is set down where another stands.

### Bugs, worst first

1. **An address with no such case can show another case's answer, with no warning in sight.** Open
   the page with no seed, read to "Lalla Zohra, No. 8", and put `?seed=10000` in the same tab's
   address.
   - Right: the reader sees "There is no such case", as in a new tab. Seeds run from 1 to 9999, and
     the reader has never been in case 10000.
   - Seen: the page opens on case 1446's finding, under the address `?seed=10000`. Nothing in the
     window gives the case's number, and the warning is 19 scenes above. `?seed=12345` does the same
     from "Recommendations".
2. **After a call, the keyboard loses the reader's place.** On case 1446 at 1280 by 800, Tab to "Read
   your notebook" at the question. Press Enter, Tab to "No. 1", and press Enter, Escape and Tab.
   - Right: Tab goes on from the question, where the call began. README.md says that a call doesn't
     move your place, and that calling works by keyboard.
   - Seen: the report jumps back eight scenes, to "Rather a lot remains". It takes eleven more Tabs
     to reach the notebook again. A call from "Knock at a door", at "Exhibit C", ends the same way.
3. **A card's buttons stick out of it on a tablet or in a narrow window.** On case 1446, call at
   No. 11 at 1024 by 768, or at 820 by 600.
   - Right: the buttons are on the card, as they are at 1280 by 800.
   - Seen: "No. 12" and "Back to the report" run past its right edge and over the street, by 8 pixels
     in the first window and 26 in the second. They can still be read.

### For the owner to decide

- **Before the reveal, a card states a gift and a place that aren't the final ones, and doesn't say
  so.** This is the open question in README.md. At case 1446's question, No. 8 "gave" 8 dates, 47
  helpings and 13 loaves and is joint 9th, and No. 9 is 1st. TICKET.md says to count every dish that
  a kitchen made, which gives 747, 757 and 222, and puts No. 9 2nd. But that would name the cook,
  which the ticket for calls forbids, so it isn't counted as a bug. Should the card say that it goes
  by the declarations so far?
- **A key that's meant for a card can give the answer away.** At case 1446's question, call at No. 3.
  End scrolls the card down to its statement. Now press "No. 4", and End again: the call ends, and
  the report is at "Recommendations", which names the cook. Page Down and the arrow keys also move
  the report then, and End does the same in a journey that has just opened. README.md allows it as
  "scrolling on".
- **The line-up is hard to read in a small window that's just taller than it's wide.** At 480 by 500,
  which is half a monitor at 200%, each cook's tag is 11 pixels wide and each habit is 5. At 400 by
  240 they're 27 and 13. README.md gives a smallest wide window, but no smallest tall one.

The owner has already accepted the gaps under "Not promised". Crowded dishes kept within its limits,
except that at 1366 by 625 and at 768 by 1024 two are placed partly over each other on four evenings
or fewer, such as case 9886 at "Loose ends". That was worked out from their places, and not looked at.

## 2027-01-08, second review, at f76468c

Two more bugs, both of which hide clues, and no wrong figure, panic or lost answer. All was seen in
the built site, in Chromium, on case 1446 unless it says otherwise. The code is as it was at the
first review, whose findings are still open and aren't repeated here.

### What was tried

- Reading the whole report by Space or Page Down in nine windows, noting each line that came into
  sight.
- The browser's own settings: larger fonts, dark mode, forced colours, blocked storage and printing.
  With storage blocked, the answer and the notebook still work.
- Five charts in 25 windows from 320 by 568 to 1024 by 600, for a key that meets the chart or the
  clock. None does at the usual font size. Four scenes were looked at in windows 3440 and 5120 wide.
- During a call: Escape from the notebook and the register, turning and resizing the window, and
  walking next door to the street's end. A double click on "Back to the report", at the question.
- Pausing and replaying a journey, serving the site from a subfolder, and opening 40 cases in a row,
  which got no slower and kept no more memory.

### Bugs, worst first

1. **In a tall window, Space and Page Down skip eight captions, and two of the three clues.** Open
   the page at 960 by 1000, which is half a monitor, and press Space until the end.
   - Right: every caption comes into sight, as it does at 960 by 950 or 1280 by 800. SPEC.md says
     that an attentive reader can work out the cook, and the question says "You now have everything
     that the Inquiry has".
   - Seen: each press moves the report 875 pixels, though only 440 show below the street. No line is
     ever shown of "Terms of reference", "Sunset", "Control is lost", "Rather a lot remains", "These
     begin in mid-air", the third false lead, "Five more may go" or "The books balance". So the
     reader reaches the question without the dates' table or the garnish's, and hasn't seen the pots
     on their chart. One more press shows the ribbons meeting at the cook's window. The same eight
     are lost at 768 by 1024, and nine at 1080 by 1800.
2. **With a very large font in a small, wide window, the captions hide most of each chart.** Set the
   browser's font size to 24, which is Chromium's "Very large". Go to the question at 640 by 330,
   which is about a 1280 by 800 laptop at 200%.
   - Right: all twelve kitchens and the key can be seen, as they can with a font of 16 or 20.
     README.md gives 400 by 240 as the smallest wide window, and allows for zooming in.
   - Seen: the caption covers Nos. 1 to 9 and most of No. 10, which show only through the gap
     between two captions. The key is printed over Nos. 11 and 12, and the clock covers the heading
     and part of the choice "Alhaja Bisi, No. 4". "Rather a lot remains" is hidden in the same way.
     At 683 by 330 the charts are clear of the captions, but the key lies across them. At 1024 by 700
     the clock and its buttons still cover the top of the charts' headings.

### For the owner to decide

- **Should the report print?** Nothing promises that it does. Printed to PDF from "Rather a lot
  remains", on upright paper, it takes 14 pages. On the five that were looked at, there's no street
  or chart, and a blank panel covers the top half of the page and the captions under it. "Sunset"
  and "The discrepancy" are missing altogether.
- **Should an answer be final once the cook is revealed?** Name Ibu Ratna, and read on to "You named
  Ibu Ratna". Scroll back and name Lalla Zohra, and the finding says "You named her correctly".
  README.md says that an answer lasts, but not whether it can be changed.
