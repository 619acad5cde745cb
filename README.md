# Piano on Skateboards

The movers forgot their dolly, so an upright piano is riding down to the concert hall on five loose skateboards. Get it there with as many of its 88 keys as you can. It plays Grieg as it rolls, faster on the hills, and each broken key goes clunk.

It's a game on a 2D canvas, written in Stet. Stet's pages are experimental, and this one has been tried only in Chromium.

    stet run --watch    # serves it at http://127.0.0.1:8080, with Node 22.15 or later
    stet test           # the page tests need Chromium
    stet prove

## Questions for the owner

- **May a drain knock out a board that's bearing weight?** It does now, since "can't be pulled out" is read as a rule about the player. Otherwise a drain would only jolt a loaded board.
- **Does a board bear weight once the piano has tipped off it?** It can be pulled now, from a tilt of about two degrees. Otherwise every board under the piano would be stuck until it slipped out.
- **Should the keyboard choose among boards, cats and doors?** It takes the handiest board and the most urgent nuisance, and can't set a board down. That's enough to deliver all 88 keys on each route, but a pointer can choose.
- **Is a piano delivered if it loses its last key, and then skids to the hall?** The page now says "Delivered!", without confetti, and counts no keys. Otherwise it would go on saying "That was the last key."

## How to play

| To | Mouse or finger | Keyboard |
|-|-|-|
| Move a board | Drag it from behind the piano to the front | ← snatches it, and → feeds it |
| Shoo a cat or slam a car door | Tap it | ↑ |
| Brake | Hold the Brake button | Hold Space |
| Pause | Press the pause button | Esc |
| Try the keys after a trip | Tap them | Tab to them, and then ← and → |

The plumb line on the piano is its balance point, and the bar beneath spans its supports. Keep the one over the other. Once the piano tips, you have about a second to get a board under it.

- **A board that's fed** goes under the nose, or into the first gap in the queue if that place is taken.
- **A crash** breaks three keys, and more at speed. The movers then hold the piano up until it has three boards.
- **A drain** snags the first board to reach it, and knocks it out of line.
- **The gutter** wets a board, which then slips out sooner.
- **An open door** breaks five keys.
- **A cat** is never hurt. It jumps aboard, and moves the balance point as it paces.
- **The brake** throws the weight forward, and overheats after three seconds.

A trip ends at the hall, or when the last key breaks. Each of the three routes is generated afresh, and "Copy link" shares the street that you just played. The browser remembers your best count on each route.

## The rules that it keeps

They're all in site/src/rules, which knows nothing about the page. The claims take "support", "beyond", "balance point" and "bears weight" from rulebook.stet, which shares no function or constant with the code. So to change one of those on purpose, change it in both.

**The piano starts to tip only when its balance point, allowing for acceleration, passes beyond its supports.**

- Proved: the piano starts to tip, and its tilt grows, only while that point is past every board under it, or off its base. Until the trip ends, a level piano stays level for exactly as long as the point is over its supports.
- Proved: the point is the rulebook's, for the slope under the piano, its center of mass and the change in speed that really happened. The boards that count as supports are the rulebook's too, and the span that's given to the bar covers exactly the points at which the piano can balance.
- Proved: a rolling piano always rests on a board, and tips about the edge of its last support. It crashes only with that point beyond its supports, and the movers take it only after a crash or at the end of the trip. In each step of a trip, one that has crashed stays down until it has stopped.
- Only tested: that the formula is good physics, that the slope is that of the road that's drawn, the cat's share of the weight, the jolts and the brake, and how fast the piano falls.

**A board bearing weight can't be pulled out.**

- Proved: a pull succeeds exactly when the board bears no weight and the hand is empty. No other move puts a board in hand, and it's always the one that the player took hold of.
- Proved: every board under the piano bears weight, unless the movers have lifted it, or it has tipped far enough to show daylight over that board. No pull takes any support from a piano that's level or coming back to level, or the edge that a tipping one turns on.
- Only tested: that a board which is tugged while it's stuck comes away once it's free.
- The rule is about the player: a drain can still knock a loaded board out.

**There are always five boards.**

- They're an array of five, so the compiler sees to that.
- Proved: at most one is in hand. Letting go empties the hand and moves no other board, and the board joins the line exactly when it's let go at the nose. The supports then reach to within half a meter of the nose.
- Only tested: exactly where it lands, that boards stay in view, that a stray one doesn't get back under the piano, and that all five are drawn.

**Working and broken keys add up to eighty-eight.**

- Proved: they do, a trip starts with all of them working, and breaking a key changes that key alone.
- Proved: a broken key stays broken for the whole trip, and keys break only when the piano hits the road or tears off a door. While there are keys to lose, a door alone costs five and a crash at least three. A door that's been slammed is never hit. The trip is over exactly when the piano has reached the hall or lost its last key, and the count is then final.
- Only tested: how many more keys a fast crash breaks, and that about three in four are at the end that's hit.

**Where the proofs stop.** They reach as far as the five calls by which the page changes a trip: `grab`, `release`, `shoo`, `advance` and `take_events`. A sixth would have to keep the rules about the cost of crashes and doors, broken keys and the hand, but would need its own claims about tipping and the final count. The claims say nothing of a call that panics, and the tilt's range is checked at run time. They don't rule out a NaN either, and the final count is proved only if the speed isn't one, or negative. Trips with generated moves test that none of that happens.

The streets, the cats, the drains, the controls and everything that the page shows are tested and not proved. The page tests play a whole trip, and read the boards, the bar, the plumb bob and the keys back from the canvas. No test listens to the sound.

## The code

In site/src, game.stet holds the state, controls.stet takes the input, draw/ paints the canvas, and app.stet puts the views together.

The page uses Stet's look, icons, dialogs, toasts and shortcuts. It leaves out extra/sortable and extra/gestures, which reorder lists and pan pictures, since a board is a shape on a canvas that's dragged to a moving place. It has no tooltips, because its only two icons are the usual ones for sound and pause.
