# Reviews

## 2027-01-08, of commit 4609d95

One small bug was found. Pixels below are for `/?route=adagio&number=5` in Chromium, in a window of 1000 by 500.

### What I tried

- **On the page:** taps on carried, loose and weight-bearing boards, taps mixed with ← and a second finger, a double click at a hall, odd links, damaged and full storage, a second tab, and windows from 740 by 280 to 320 by 568.
- **On the rules:** 200 generated trips that mix taps, drags, the arrow keys, the brake and the push, checked in every frame for wrong tipping, a loaded board pulled, a lost board and the 88 keys, and at the end for a stuck glove. None failed. In twelve more trips, played by taps, I worked out which board a press on each deck would pick in each frame.
- **Not tried:** a real phone, another browser, or the sound.

### Bugs

**1. A tap on the board that the glove is carrying can send for the board that it's passing.**

- **Input:** at 50 frames a second, start the trip and tap pink at (177, 348). After 1 second, the glove is carrying pink past purple. Tap pink's deck at (385, 302), where the pixel is pink's own `#ff6b81`.
- **Right answer:** nothing is added. TICKET.md says that tapping a board that's "being carried adds nothing", and that "a tap feeds only the board that was tapped". README.md says the same of "a board that the glove is carrying past another".
- **What it did:** purple got the tag "1". After feeding pink, the glove went and held on to purple, the coach said "That board is bearing weight", and later taps had to wait behind it. A tap at (335, 302) after 0.88 seconds does the same to orange.
- **How often:** in the twelve trips, a press on the very middle of the carried deck would have sent for another board in 7% of the frames in which one was carried (1,040 of 14,651). In 817 of those it was a loose board. I saw no keys lost to it.

### For the owner to decide

1. **One stray tap on the front board can cost a crash.** README.md says that later taps wait behind a board that's bearing weight. Tap turquoise, and 1.5 seconds later tap it again under the nose, at (428, 308), and then yellow and pink. The glove holds on to turquoise until the piano crashes, and 7 keys break. Without that one tap, none does. A drag gets out of it, but the coach says "Hold on". Should later taps go ahead?
2. **A press of ← stalls all taps until →.** Press ←, and tap pink a second later. Ten seconds on, nothing has been fed, and the coach still says "Tap 1 more board". README.md has this rule, but the page gives no hint of it during play.
3. **Someone who never taps does meet one change,** though TICKET.md says that they play as before. While the keyboard's glove is busy, a press that's held still picks its board up only after 0.3 seconds. README.md has this rule too.
4. **A drag is ignored if it begins while another finger is tapping.** Put one finger on pink and a second on turquoise, lift the first, and drag the second to the front. Turquoise stays on the road. That could trouble someone who plays with two thumbs.
5. **A double click on "End tour" can skip the last card.** At 740 by 360, the card's "Menu" appears under the right end of that button. The best purse is still saved, but the list of streets and the tour's link are gone.
6. **At 740 by 280, the Push button covers the wheels of the boards in the gutter,** just where a finger would tap them. That's about what a sideways phone has left with its address bar showing.
