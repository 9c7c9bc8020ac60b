# Reviews

## 2027-01-08, at 56a110f

Three bugs, each seen in the built page in Chromium, with a software GPU. "On day N" means built in the night after morning N.

### Bugs, worst first

**1. Erasing a street that nobody ever drives gets a verdict.**

- Input: choose Everyone and draw the shortcut on day 1. On day 14, erase the Millfield side street between junctions 128 and 274, which is at (498, 600) in a 1366×768 window. The hint says "0 cars last morning". Play through morning 26. `/#AQAbAAEAAQA8AD1DAA4AAQCAARIAAAEAAAIb46a7e1b` opens the result.
- Right answer: "Hardly any difference", with 0 later and 0 earlier. No driver has that street in their route on any of days 1 to 26, with the change or without it, so it takes nothing from anyone. README.md says that a change that alters nobody's commute is never credited or blamed, and that the twin differs only by the change.
- What it did: the card and the notebook say "Less road, less delay", 37.6 min against 39.6, −2.1 min, 4,103 later and 15,899 earlier. The two cities' routes first differ on day 17, for three drivers, and by day 20 for 11,416. A class would take it for another case of the paradox.
- Erasing the unused street from (22, 85) to (26.4, 87.9) on the map instead gets the same headline, with −1.1 min. With One in ten throughout, erasing the unused one between junctions 281 and 282 gets "Hardly any difference", but with 1,084 later and 1,099 earlier. Most unused streets that I tried gave 0 and 0.

**2. The browser's Back button, after a refused or canceled link, wipes the set-aside lines.**

- Input: draw the shortcut, play through morning 2, and press Start again. Widen West Bridge, and play through morning 2. The notebook has one line, and one set aside. Paste a link without its last three characters, which is refused. Or paste a good one, and press Cancel. Then press the browser's Back.
- Right answer: both lines are still there. Back goes to the very address that's showing, and no other city was ever opened. README.md says that a bad link is refused whole, that Cancel leaves everything as it was, and that set-aside lines stay until they're cleared or a link replaces them.
- What it did: it caught up to the same city again, and the set-aside line was gone, with no warning. Neither Forward nor a reload brought it back.

**3. On a phone, a tap that slips by four pixels erases or widens a second road.**

- Input: at 390×800, pick Erase. Put a finger on the middle of West Bridge, at (142, 240), slide it 4 pixels up, and lift it.
- Right answer: only West Bridge is erased. README.md says that a road is erased by clicking it or dragging along it, and the finger never came near another. The Follow tool takes the same movement for a tap.
- What it did: it also erased the avenue from the bridge's west end towards Northgate (junctions 0 to 105), 11 pixels away, and the line says "2 roads erased (including West Bridge)". Sliding down takes a side street (0 to 209), and Widen does the same. The extra mark is hard to see at that size. A slip of 3 pixels is fine. These were emulated touches, and a real phone may filter some slips out.

### For the owner to decide

These are documented or look deliberate, but could hurt a class. I tried each.

- **A reload drops the days after the last verdict, without a warning.** With the shortcut judged, I chose Everyone on day 14 and played through morning 17. A reload gave day 14, and the notebook had no line for those days. That's the natural way to ask "What if everyone had a sat-nav?"
- **With Everyone, a verdict rests on one morning of a wide swing.** The shortcut's mornings 9 to 13 have 82.9, 27.0, 32.1, 53.4 and 42.4 min, and on morning 9, 673 people are still out at noon. A line keeps just one morning, and doesn't say who reconsidered.
- **Pasting a link replaces the whole notebook without asking,** and set-aside lines can't be got back.
- **Canceling a reload and then building anything loses the old city.** Its line isn't set aside, and nothing warns of it.
- **Catching up with Everyone is slow.** Day 14 took about one minute here and day 27 about two, and going back starts from day 1 too.

### What else I tried, and found right

- The proved rules, on all 50,000 cars through 20 days, with all three choices, gridlock, and every erasable road erased and then put back. Each tick had every car in one place and no street over full. Every unforced switch was quicker by times that I measured separately. Counting the average wait in the driveway made none of them slower by a minute.
- In the page: changing the choice several times in a night, erasing and undoing with Nobody, and reloading and going back through mixed choices. The figures and lines were the same afterwards.
- Links with odd text, day 0 or a repeated road, keys pressed while catching up, a stroke let go over the panel, and leaving the page and coming back.

I didn't try a real GPU, another browser or the longest link.

## 2027-01-08, again, at 6300ce6

Two more bugs, both in which road a tool picks, and each seen in the built page in Chromium with a mouse at 1366×768. The code hasn't changed since the review above, so its three still stand.

### Bugs, worst first

**4. Clicking a bridge that's drawn over West Bridge erases or widens West Bridge instead.**

- Input: draw a second bridge from West Bridge's west end, at (653, 384), to the foot of the Highmoor parkway, at (762, 384). It's a natural thing to try, since a road between the old bridge's own ends is refused. Play through morning 13, or open `/#AQAOAAEAAQAAAARD72f6bca6`. The new bridge's violet deck now covers the old one. Pick Erase, and click the deck at (685, 384).
- Right answer: the new bridge is erased, and West Bridge stays. README.md says that a drawn road flies over whatever it crosses, and that a road is erased by clicking it.
- What it did: the line says "1 road erased (West Bridge)", and the new bridge stays. Widen takes West Bridge too. Dragging along the new bridge on day 2, from (656, 384) to (759, 384), erased West Bridge and part of the avenue, and still left the new one. I hovered over 1,188 pixels along it, and just 8 scattered ones picked it, none of them over the river. So a class can hardly widen it, or erase it by itself.

**5. Dragging along a drawn road also erases or widens streets that it flies over.**

- Input: on day 1, draw a road from Millfield, at (528, 555), to Docklands, at (1136, 561). Pause in that night, pick Erase, and drag straight from (560, 557) to (1100, 563). That's two pixels off the middle of a road that's ten wide, so the pointer never leaves it. Play through morning 14.
- Right answer: only that road is erased, and the line has "No net change" and "Back as it was", as it does after one click on the road at (760, 557). The pointer ran along no other road, and only passed over them.
- What it did: it also erased three side streets underneath (junctions 30 to 257, 44 to 343 and 420 to 421). Their marks are mostly hidden by the long road's own. The line has "3 roads erased" and a verdict, "Hardly any difference", with 118 later. A drag along the very middle still took one. A drag two pixels off a road from Larkhill to Downtown took three, and Widen took three under one from Northgate to College. Unlike bug 3, this needs no slip.

### For the owner to decide

- **At Normal, a stray click is built within about a second and a half.** The rest of the morning is hurried, which README.md doesn't say. With the shortcut five mornings old, I erased a side street and pressed Ctrl+Z two seconds later. The shortcut's line was "Cut short" and the card said "Back as it was", so the paradox's verdict was lost short of going back.
- **On a phone, the shortcut has to be drawn to within four pixels.** At 390×800, a drag from (181, 240) to (206, 240), and not from (185, 240), starts one junction short of the quay. The bridge costs the same five minutes, but it isn't named, the card says "More road, more delay", and Braess is never mentioned.
- **The card's verdict goes on changing after the twelfth morning.** With Nobody, the shortcut gets "Hardly any difference", and the card asks "What if some drivers did?" I chose One in ten in that night. The card then said "That helped" on mornings 15 to 17, "Hardly any difference" on 18 and "One road too many" from 19, while the notebook kept the first. Nothing tells a class to wait.
- **A double click with Erase can take two roads,** as at (570, 385) in Old Town. So can a drag that starts on a junction: one from end to end of West Bridge also took the avenue behind it.
- **Days before anything was built are caught up too.** Half an hour at Normal is about 100 days. A link with the shortcut built on day 100 took 44 seconds to open.

### What else I tried, and found right

- The proved traffic rules, this time compiled for the browser, in a scratch page: all 50,000 cars through 15 days, with all three choices, gridlock and an erased bridge. Each tick had every car in one place and no street over full, and every unforced switch was quicker by times that I measured separately.
- Two sessions of random strokes, undos, choices and speeds on the real clock, to day 16. The panel's counts made 50,000 on every frame, and a reload gave the same figures, chart and line.
- A link at the limits, with 1,000 days, 2,000 drawn roads and 500 lines. It opened in 16 minutes, its memory didn't grow with the days, and one more change brought the notice about the limit.
- 1,100 set-aside lines put in the tab's storage, the keys once the focused button has gone or is disabled, keys in the notebook, and a phone on its side.

The software GPU's drawing was skipped except for screenshots, so the times above leave it out. I didn't try a real GPU, a real phone or another browser.
