# Piano on Skateboards

The movers forgot their dolly, so an upright piano is riding down to the concert hall on five loose skateboards. Get it there with as many of its 88 keys as you can. It plays Grieg as it rolls, faster on the hills, and each broken key goes clunk.

It's a game on a 2D canvas, written in Stet. Stet's pages are experimental, and this one has been tried only in Chromium.

    stet run --watch    # serves it at http://127.0.0.1:8080, with Node 22.15 or later
    stet test           # the page tests need Chromium
    stet prove

## How to play

| To | Mouse or finger | Keyboard |
|-|-|-|
| Move a board | Drag it from behind the piano to the front | ← snatches it, and → feeds it |
| Shoo a cat or slam a car door | Tap it | ↑ |
| Brake | Hold the Brake button | Hold Space |
| Pause | Press the pause button | Esc |

The plumb line on the piano is its balance point, and the bar beneath spans its supports. Keep the one over the other. Once the piano tips, you have about a second to get a board under it.

- **A crash** breaks three keys, and more at speed. The movers then hold the piano up until it has three boards.
- **A drain** snags the first board to reach it, and knocks it out of line.
- **The gutter** wets a board, which then slips out sooner.
- **An open door** breaks five keys.
- **A cat** is never hurt. It jumps aboard, and moves the balance point as it paces.
- **The brake** throws the weight forward, and overheats after three seconds.

A trip ends at the hall, or when the last key breaks. Each of the three routes is generated afresh, and "Copy link" shares the street that you just played. The browser remembers your best count on each route.

## The rules that it keeps

They're all in site/src/rules, which knows nothing about the page.

**The piano starts to tip only when its balance point, allowing for acceleration, passes beyond its supports.** It's proved that the tilt grows only while that point is past every board under the piano, or off the piano's base. It's also proved that a level piano stays level for exactly as long as the point is over its supports, and that the point is worked out from the change in speed that really happened. The formula for the point, the cat's share in it, and which boards count as under the piano are only tested.

**A board bearing weight can't be pulled out.** It's proved that a pull succeeds exactly when the board bears no weight and the hand is empty, that every board under a level piano bears weight, and that no other move of the piano or the boards puts one in the hand. Which boards a tilted piano still rests on is only tested. The rule is about the player: a drain can still knock a loaded board out.

**There are always five boards.** They're an array of five, so the compiler sees to that, and it's proved that at most one is in hand. That stray boards end up within reach, and that all five are drawn, is only tested.

**Working and broken keys add up to eighty-eight.** That's proved, and so is that breaking a key changes that key alone. How many keys each mishap breaks is only tested.

The streets, the hazards, the controls and the figures on the page are tested and not proved. The page tests play a whole trip, and read the boards, the bar, the plumb bob and the keys back from the canvas. No test listens to the sound.

## The code

In site/src, game.stet holds the state, controls.stet takes the input, draw/ paints the canvas, and app.stet puts the views together.

The page uses Stet's look, icons, dialogs, toasts and shortcuts. It leaves out extra/sortable and extra/gestures, which reorder lists and pan pictures, since a board is a shape on a canvas that's dragged to a moving place. It has no tooltips, because its only two icons are the usual ones for sound and pause.
