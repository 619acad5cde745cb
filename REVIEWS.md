# Reviews

## 2027-01-08, of commit 4609d95

One small bug was found. Pixels below are for `/?route=adagio&number=5` in Chromium, in a window of 1000 by 500.

### What I tried

- **On the page:** taps on carried, loose and weight-bearing boards, taps mixed with ← and a second finger, a double click at a hall, odd links, damaged and full storage, a second tab, and windows from 740 by 280 to 320 by 568.
- **On the rules:** 200 generated trips that mix taps, drags, the arrow keys, the brake and the push, checked in every frame for wrong tipping, a loaded board pulled, a lost board and the 88 keys, and at the end for a stuck glove. None failed. In twelve more trips, played by taps, I worked out which board a press on each deck would pick in each frame.
- **Not tried:** a real phone, another browser, or the sound.

### Bugs

**1. A tap on the board that the glove is carrying can send for the board that it's passing.**

- **Input:** at 50 frames a second, start the trip and tap pink at (177, 348). After 1 second, the glove is carrying pink past purple. Tap pink's deck at (385, 302), where the pixel is pink's own `#ff6b81`.
- **Right answer:** nothing is added. TICKET.md says that tapping a board that's "being carried adds nothing", and that "a tap feeds only the board that was tapped". README.md says the same of "a board that the glove is carrying past another".
- **What it did:** purple got the tag "1". After feeding pink, the glove went and held on to purple, the coach said "That board is bearing weight", and later taps had to wait behind it. A tap at (335, 302) after 0.88 seconds does the same to orange.
- **How often:** in the twelve trips, a press on the very middle of the carried deck would have sent for another board in 7% of the frames in which one was carried (1,040 of 14,651). In 817 of those it was a loose board. I saw no keys lost to it.

### For the owner to decide

1. **One stray tap on the front board can cost a crash.** README.md says that later taps wait behind a board that's bearing weight. Tap turquoise, and 1.5 seconds later tap it again under the nose, at (428, 308), and then yellow and pink. The glove holds on to turquoise until the piano crashes, and 7 keys break. Without that one tap, none does. A drag gets out of it, but the coach says "Hold on". Should later taps go ahead?
2. **A press of ← stalls all taps until →.** Press ←, and tap pink a second later. Ten seconds on, nothing has been fed, and the coach still says "Tap 1 more board". README.md has this rule, but the page gives no hint of it during play.
3. **Someone who never taps does meet one change,** though TICKET.md says that they play as before. While the keyboard's glove is busy, a press that's held still picks its board up only after 0.3 seconds. README.md has this rule too.
4. **A drag is ignored if it begins while another finger is tapping.** Put one finger on pink and a second on turquoise, lift the first, and drag the second to the front. Turquoise stays on the road. That could trouble someone who plays with two thumbs.
5. **A double click on "End tour" can skip the last card.** At 740 by 360, the card's "Menu" appears under the right end of that button. The best purse is still saved, but the list of streets and the tour's link are gone.
6. **At 740 by 280, the Push button covers the wheels of the boards in the gutter,** just where a finger would tap them. That's about what a sideways phone has left with its address bar showing.

## 2027-01-08, a second review, of commit 0cb0926

Three more bugs were found, none of them in the spec's four rules or a tour's money. The code hasn't changed since the review above, so its bug and questions still stand.

### What I tried

I looked where the first review didn't, mostly with the released page in Chromium, driven by the browser's own touch, mouse and key events.

- **Touch:** a second finger on each of Pause, Sound and a board while Push is held, and taps with the processor slowed or stalled.
- **The cards:** all five of them, and the gauges, in twenty window sizes in dark mode. Also Escape five times at a hall, a refused clipboard, and a tour of seven halls, whose fees and repairs added up to its purse.
- **The sound,** by recording the notes that the page asked for. At a hall, as many keys clunk as are broken, before and after mending, and a muted game plays nothing.
- **3,750 random steps** of three fingers, canceled touches, keys, odd window sizes and uneven frames. Nothing panicked or froze.
- **1,200 simulated trips** on all three routes, with and without the brake and the push. All of them ended. Away from drains, a tip took at least 0.57 seconds to become a crash, and a door was open for at least 1.08 seconds before it was hit.
- **Not tried:** a real phone, another browser, a screen reader, or listening.

### Bugs

**1. On a touch screen, the pause button does nothing while a finger is on Push or Brake.**

- **Input:** at 360 by 640, open `/?tour=42` and go on tour. Keep one finger on Push, and with another tap the pink board, at (74, 430). Two seconds later, tap Pause with that second finger.
- **Right answer:** the game pauses. README.md says to "press the pause button", and that the clock "stops for a pause". TICKET.md's case 6 has the game played in just this way, with one finger on Push and another tapping.
- **What it did:** the tap on the board worked, but the one on Pause was ignored. With Push still held, the clock went from 69.0 to 64.4 seconds, and the piano crashed and lost 11 keys. The same happens at 740 by 360, and Pause is ignored with Brake held too. So is Sound with Push held. Pause works once the first finger has lifted.
- **In a page test:** after `start_tour()`, `finger_down` on Push, and then `finger_down("Pause", 20.0, 20.0, finger: 2)` and `finger_up(finger: 2)`, leave no dialog open. Without the first finger, they open it.

**2. On a very slow device, some quick taps on a board are lost.**

- **Input:** at 1000 by 500 with a touch screen, start `/?route=adagio&number=5`, and slow the processor 20 times in Chromium's developer tools, which gave about 8 frames a second. Touch pink at (177, 348) for 0.1 seconds, without moving. Send the lift by the clock, without waiting for the page to answer the press.
- **Right answer:** pink is fed. By TICKET.md, that's a tap, since it's "let go within 0.3 seconds".
- **What it did:** in 3 of 12 tries, nothing had been fed four seconds later, and the coach still said "Tap 1 more board". The page's own events for those presses were 100 to 102 milliseconds apart. No tap was lost in three tries at 34 frames a second, or in four with a single stall of 0.45 seconds.

**3. A cat that's shooed just before the hall hangs in the air.** This affects only the picture.

- **Input:** play `/?route=adagio&number=5` with ↓ held, pressing ← and → five times a second, and leave the cats alone. Press ↑ as soon as the gauge says "1 m to go".
- **Right answer:** the cat lands and runs off, as it does anywhere else.
- **What it did:** it stopped in mid-jump, at the height of the mover's cap, and was still there eleven seconds later. At 1400 by 700, it's in plain view beside the count.

### For the owner to decide

1. **The message from "Copy link" covers Brake and Push on an upright phone.** At 360 by 640, tap "Copy link" and then "Same street" at once. Both buttons are hidden for over four seconds of the new trip. A finger that's put down on Push then pushes nothing, even after the message has gone. If the browser refuses to copy, the message is set to last 20 seconds, and it covers the middle of the four buttons on a tour's last card.
2. **Cards are cut off in some windows,** though they can be scrolled.
   - From 641 to 700 pixels wide, as in half of a laptop's screen, the title card is too narrow for its contents. At 641, it clips the title and the instructions.
   - At 1024 by 520, after seven streets, only the top edges of the last card's four buttons show.
   - At 740 by 280, the count's four buttons are out of view. At 320 by 568, its "Seconds" is clipped.
3. **A muted game still offers "hear the recital",** which then plays in silence. The Sound button shows only during a trip, so the count gives no sign that the sound is off, and no way to turn it on or off.
