# Reviews

## 2027-01-08, at 4eca7f6

Each input is on the night that the page opens with.

### Bug

**On a phone on its side, "Cast off" and "Help" are below the window.**

- *Input:* open the page by touch in a window of 568×320 or 667×331. The first is the smallest phone that README.md names, turned round, and the second is a 667×375 phone less a browser's bar.
- *Right answer:* every control is in reach. The ticket "Let me plan the crossing" says that it must all be "readable and usable on a phone".
- *What it did:* "Cast off" is at y = 332 to 357, and "Help" and the habit switch are as low. The page doesn't scroll. So a player can't cast off with the booked load, or pause, until something else shortens the helm's text.
  - With habit off, the button is at 314 to 339. In a window of 800×304 it only comes into view once 5,000 extras have been waved on, and they can't be sent back.
  - At 844×340, tap "Wave 5,000 more aboard" at (100, 318), and tap there again a second later. "Cast off" has moved under the finger, so the ferry leaves on a plan that reads "close".
  - Windows 360 or more high were fine.

### For the owner to decide

1. **The promise of a safe plan doesn't say that a toss can be too early.** Help and README.md ask only that each item goes "by the time its sight is level with the bow". With all five sights safe, cast off and at once toss the loaf right, the bone left, the letter left, the loaf left and the fiddle right. All five land beside the dog, and 10,389 go overboard. README.md hints at this elsewhere, but Help doesn't. Should the promise say "once the helm names it"?
2. **Switching habit on at the jetty can take extras and cast off in one go.** Sail the first crossing plainly. Wait 20 seconds at the second booking, where every sight reads safe, and switch habit on. It waves 10,000 on and casts off at once, with no countdown, and two sights now read "6 cm under, wet". Neither can be undone. Should its 18 seconds start when it's switched on?
3. **A moored rail can be far more than "slightly" under.** Sail plainly, and six seconds after "Nothing ahead now but the far bank", toss the loaf off the left. At the bank the gauge reads "36 cm under on the left!", and stays under for about two seconds. No water comes in, as the rule says. Without a late toss I saw 11 cm. README.md had said a centimetre or two.
4. **In a nearly square window, the panels cover the bow under way.** At 1280×1024, a sight is still half hidden when it's level with the bow, which is the last moment to toss. The helm does name it in time. That window also has no "8 of 12".

### What I tried, and found sound

- **On the page:** 150 seconds of random keys with no tosses, through three bookings and a full box. The ledger always added up, the heading matched the box, nothing kept was lost, and the plan never counted on too much. Also keys while Help is open, keys after a pressed button has gone, letting go of the spyglass over a panel, losing the GPU while paused, a hidden tab, two new nights in a row, and some fifteen sizes of window.
- **With the rules alone, built as a native program:** 44 whole nights with random extras, plans, waits and missed sights. All reached dawn, and the box never passed twelve or changed between a crossing and the next packing. Their 163 safe plans stayed dry, by at least 15 cm.
- **The promise at its edges, likewise:** 167 booked loads with two or three huge crowds stayed dry by at least 22 cm. So did 120 loads of 50,000 to 54,000, with the largest crowds that read safe, by at least 10 cm.

I had no real GPU or phone.

## 2027-01-08, a second look, at 7fb7443

Each input is on the night that the page opens with, in a window of 1280×800 unless it says otherwise. The code hasn't changed since the review above.

### Bugs

**1. Your hand doesn't go to the planned item as the first sight comes up.**

- *Input:* at the jetty, pick the fiddle and press the basket, which has it already. Cast off. Each time that the helm says to toss, press the arrow key for the side that it names.
- *Right answer:* the loaf is in hand once the helm says "A paddling dog on the left! Toss the warm loaf off the right." README.md and the ticket "Let me plan the crossing" both say that the hand goes to the planned item "as each sight comes up". It does for the other four sights. The same keys, with nothing picked at the jetty, spill nobody.
- *What it did:* the fiddle stayed in hand, so the right arrow tossed that. The basket then read "Nothing planned", and 2,562 of the booked load went overboard, on a plan that was safe at every sight.
  - Pick the daisy and press the dog instead, as in that ticket's case 5. The hand stays on "potted daisy ×0", the right arrow does nothing, and 2,058 go overboard at the dog.

**2. A press on a face in the spyglass throws lost property away.**

- *Input:* let habit cast off, and 22 seconds after the page opens, click the crowd near the left rail, at (470, 420). The spyglass opens, full of faces, and stays up after the click. Half a second later, click inside it at (405, 395).
- *Right answer:* nothing is tossed, and habit keeps the oar. The box says "click the river to toss" and "Press the crowd for a closer look", and what's drawn there is the crowd.
- *What it did:* a loaf went off the left, which is the dog's own side, and habit was switched off. Left alone from there, 6,999 of the booked load went overboard.
  - By touch at 390×800, four seconds after casting off, a tap at (110, 400) and then one at (60, 400) lose the loaf too.
  - So does one click on the ferry's skull figurehead, at (636, 95), four seconds after casting off.

### For the owner to decide

1. **A double click on "Back to work" tosses an item.** Cast off, open Help three seconds later, and double-click that button. The first click closes Help, and the second lands on the river behind it. A loaf goes off the left, and the dog reads "No telling". The second click of a double click on "Begin another night" is ignored. Should this one be?

### What I tried, and found sound

- **A whole night on the page,** which no test plays, left to habit in Chromium with the drawing off. It reached dawn in ten minutes, with the same five crossings and 4,940 soakings as the rules built as a native program. The script's memory didn't grow.
- **47 nights left to habit,** with the rules alone. All reached dawn in five or six crossings, and no booked load without extras spilled anyone.
- **"Safe" outside its promise,** likewise. On first crossings with random extras, and plans changed at the jetty and under way, 590 sights read safe as their item was tossed. All stayed dry by at least 12 cm, though 123 of them came after a spill.
- **On the page:** a click outside Help, Caps Lock, Ctrl+C, a digit that needs Shift, and whether every control is in reach in 21 windows, at the jetty and under way. The only one with a control out of reach was 683×330, which is the bug in the review above.

I had no real GPU or phone.
