# Reviews

## 2027-01-08, at 56a110f

Three bugs, each seen in the built page in Chromium, with a software GPU. "On day N" means built in the night after morning N.

### Bugs, worst first

**1. Erasing a street that nobody ever drives gets a verdict.**

- Input: choose Everyone and draw the shortcut on day 1. On day 14, erase the Millfield side street between junctions 128 and 274, which is at (498, 600) in a 1366×768 window. The hint says "0 cars last morning". Play through morning 26. `/#AQAbAAEAAQA8AD1DAA4AAQCAARIAAAEAAAIb46a7e1b` opens the result.
- Right answer: "Hardly any difference", with 0 later and 0 earlier. No driver has that street in their route on any of days 1 to 26, with the change or without it, so it takes nothing from anyone. README.md says that a change that alters nobody's commute is never credited or blamed, and that the twin differs only by the change.
- What it did: the card and the notebook say "Less road, less delay", 37.6 min against 39.6, −2.1 min, 4,103 later and 15,899 earlier. The two cities' routes first differ on day 17, for three drivers, and by day 20 for 11,416. A class would take it for another case of the paradox.
- Erasing the unused street from (22, 85) to (26.4, 87.9) on the map instead gets the same headline, with −1.1 min. With One in ten throughout, erasing the unused one between junctions 281 and 282 gets "Hardly any difference", but with 1,084 later and 1,099 earlier. Most unused streets that I tried gave 0 and 0.

**2. The browser's Back button, after a refused or canceled link, wipes the set-aside lines.**

- Input: draw the shortcut, play through morning 2, and press Start again. Widen West Bridge, and play through morning 2. The notebook has one line, and one set aside. Paste a link without its last three characters, which is refused. Or paste a good one, and press Cancel. Then press the browser's Back.
- Right answer: both lines are still there. Back goes to the very address that's showing, and no other city was ever opened. README.md says that a bad link is refused whole, that Cancel leaves everything as it was, and that set-aside lines stay until they're cleared or a link replaces them.
- What it did: it caught up to the same city again, and the set-aside line was gone, with no warning. Neither Forward nor a reload brought it back.

**3. On a phone, a tap that slips by four pixels erases or widens a second road.**

- Input: at 390×800, pick Erase. Put a finger on the middle of West Bridge, at (142, 240), slide it 4 pixels up, and lift it.
- Right answer: only West Bridge is erased. README.md says that a road is erased by clicking it or dragging along it, and the finger never came near another. The Follow tool takes the same movement for a tap.
- What it did: it also erased the avenue from the bridge's west end towards Northgate (junctions 0 to 105), 11 pixels away, and the line says "2 roads erased (including West Bridge)". Sliding down takes a side street (0 to 209), and Widen does the same. The extra mark is hard to see at that size. A slip of 3 pixels is fine. These were emulated touches, and a real phone may filter some slips out.

### For the owner to decide

These are documented or look deliberate, but could hurt a class. I tried each.

- **A reload drops the days after the last verdict, without a warning.** With the shortcut judged, I chose Everyone on day 14 and played through morning 17. A reload gave day 14, and the notebook had no line for those days. That's the natural way to ask "What if everyone had a sat-nav?"
- **With Everyone, a verdict rests on one morning of a wide swing.** The shortcut's mornings 9 to 13 have 82.9, 27.0, 32.1, 53.4 and 42.4 min, and on morning 9, 673 people are still out at noon. A line keeps just one morning, and doesn't say who reconsidered.
- **Pasting a link replaces the whole notebook without asking,** and set-aside lines can't be got back.
- **Canceling a reload and then building anything loses the old city.** Its line isn't set aside, and nothing warns of it.
- **Catching up with Everyone is slow.** Day 14 took about one minute here and day 27 about two, and going back starts from day 1 too.

### What else I tried, and found right

- The proved rules, on all 50,000 cars through 20 days, with all three choices, gridlock, and every erasable road erased and then put back. Each tick had every car in one place and no street over full. Every unforced switch was quicker by times that I measured separately. Counting the average wait in the driveway made none of them slower by a minute.
- In the page: changing the choice several times in a night, erasing and undoing with Nobody, and reloading and going back through mixed choices. The figures and lines were the same afterwards.
- Links with odd text, day 0 or a repeated road, keys pressed while catching up, a stroke let go over the panel, and leaving the page and coming back.

I didn't try a real GPU, another browser or the longest link.
