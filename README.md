# Piano on Skateboards

The movers forgot their dolly, so an upright piano is riding down to the concert hall on five loose skateboards. Each board slips out at the back, and you feed it in again at the front before the piano tips over. Your aim is to arrive with as many of its 88 keys as you can. You can also take it on tour, and race the curtain for money.

It's a web page that draws on a 2D canvas, and is written in Stet.

## Play a first trip

You need Stet, and Node 22.15 or later. Run this in the project's folder:

    stet run --watch

1. Open <http://127.0.0.1:8080/?route=adagio&number=5>, and choose "Adagio Avenue". Two movers are holding the piano over two boards, and three more lie behind it. The coach, at the bottom, says "Tap 1 more board or drag it under the front, and the movers will let go."
2. Click or tap the pink board. A glove carries it under the front, and the piano sets off. The coach says "Keep feeding boards under the front."
3. Watch the plumb line on the piano, which is its balance point, and the bar beneath it, which spans its supports. The piano stays upright for as long as the line is over the bar.
4. This once, do nothing. The boards fall behind, the bar goes from green to amber to red, and the piano crashes on its nose. The coach says "Ouch.", and the gauge says "81 working" and "7 broken".
5. Press Esc and choose "Start over". This time, tap a loose board about once a second, and tap any car door or cat that the coach warns of. After 120 meters you reach the hall, where a card counts the keys that survived.

The piano plays Grieg as it rolls, faster on the hills, and each broken key goes clunk.

| To | Mouse or finger | Keyboard |
|-|-|-|
| Move a board | Tap it, or drag it from behind the piano to the front | ← snatches it, and → feeds it |
| Shoo a cat or slam a car door | Tap it | ↑ |
| Brake | Hold the Brake button | Hold Space |
| Push | Hold the Push button | Hold ↓ |
| Pause | Press the pause button | Esc |
| Try the keys after a trip | Tap them | Tab to them, and then ← and → |

## What is proved, and what is only tested

Stet's compiler proves these rules:

- The piano starts to tip only when its balance point, allowing for acceleration, is beyond its supports.
- A board that's bearing weight can't be pulled out.
- There are always five boards, and the working and broken keys always add up to 88.
- While the glove works on taps, it moves only the tapped board whose turn it is, and feeding that board uses up its tap.
- A tour's purse is its fees less its repairs, and is never negative. Only the tuner mends a key.

The rest is only tested. That includes whether the physics is realistic, the streets and their hazards, the controls, which board a tap picks, and everything that the page shows. No test listens to the sound. [Each rule below](#the-rules) says exactly how far its proof goes. These commands run the checks:

    stet prove
    stet test    # the page tests need Chromium, and take several minutes

## Known limits

- Stet's pages are experimental. This one has been tried only in Chromium, and never on a real phone or with a screen reader. At about 8 frames a second, some quick taps on a board are lost.
- After ←, taps wait until → is pressed, and the page gives no hint of that.
- At 740 by 280, the Push button covers the wheels of boards in the gutter. On an upright phone, the message from "Copy link" covers Brake and Push for the first seconds of a trip that's started at once. If the browser refuses to copy, the message lasts 20 seconds, and can cover a card's buttons.
- At 740 by 360, a double click on "End tour" can land on "Menu", and skip the last card. The best purse is still saved.
- A muted game still offers "hear the recital", which plays in silence. The Sound button shows only during a trip.
- A cat that's shooed just before the hall hangs in the air.

## The rules

This is the only record of the game's rules. Those for balance, boards and keys hold on single trips and on tour, pushing or not.

### Balance

**The piano starts to tip only when its balance point, allowing for acceleration, passes beyond its supports.** Once the piano tips, you have about 0.7 seconds to get a board under it. That can stretch to a second on dry boards and a clear road, and is less if you're pushing. You have none if a drain takes its only board.

- **The brake** throws the weight forward, and overheats after three seconds.
- **A push** more than doubles the speed on level road, and throws the weight back while the piano gathers speed. It does nothing while the brake is held, even an overheated one, or to a piano that has crashed or been lifted. It's a gamble: at 1.3 seconds a board, pushing all the way down a tour's third street costs at least 15 more keys on average.

How this is checked:

- Proved: the piano starts to tip, and its tilt grows, only while its balance point is past every board under it, or off its base. Until the trip ends, a level piano stays level for exactly as long as the point is over its supports.
- Proved: the balance point follows the rulebook's formula, from the slope, the piano's center of mass and its real change in speed. The two ends that are worked out for the bar are exactly the limits within which the piano can balance.
- Proved: a rolling piano always rests on a board, and tips about the edge of its last support. It crashes only with its balance point beyond its supports, and then stays down until it has stopped or the trip ends. The movers pick it up only after a crash or at the end of the trip.
- Only tested: that the formula is good physics, that the slope is that of the road that's drawn, the cat's share of the weight, the jolts, the brake and the push, and how fast the piano falls.

### Boards

**There are always five boards, and one that's bearing weight can't be pulled out.**

- **A board that's fed** goes under the nose, or into the first gap in the queue if that place is taken.
- **A board that the piano has tipped off** bears no weight, and can be pulled, from a tilt of about two degrees.
- **A drain** snags the first board to reach it, and knocks it out of line, even if it's bearing weight. The rule against pulling is only about the player.
- **The gutter** wets a board, which then slips out sooner.

How this is checked:

- The boards are an array of five, so the compiler sees to their number.
- Proved: a pull succeeds exactly when the board bears no weight and no other is in hand. Nothing but a pull puts a board in hand, and it's always the one that the player or the glove took hold of.
- Proved: every board under the piano bears weight, unless the movers have lifted it, or it has tipped far enough to show daylight over that board. No pull takes any support from a piano that's level or coming back to level, or the edge that a tipping one turns on.
- Proved: at most one board is in hand. Letting it go moves no other board, and it joins the line of boards under the piano exactly when it's let go at the nose. The supports then reach to within half a meter of the nose.
- Only tested: that a board which is tugged while it's stuck comes away once it's free, how near counts as "at the nose", exactly where a board lands, that boards stay in view, that a stray one doesn't get back under the piano, and that all five are drawn.

### Keys, and the end of a trip

**Working and broken keys add up to eighty-eight.**

- **A crash** breaks three keys, and more at speed. The movers then hold the piano up until it has three boards.
- **An open door** breaks five keys. At any speed, you have at least a second to slam it.
- **A cat** is never hurt. It jumps aboard, and moves the balance point as it paces.
- **A trip ends** at the hall, or when the last key breaks. On a single trip, a piano that loses its last key and then skids to the hall is still "Delivered!", with no keys to count.
- **Each of the three routes** is generated afresh, and "Copy link" shares the street that you just played. The browser remembers your best count on each route.

How this is checked:

- Proved: the keys add up to 88, a single trip or a tour starts with all of them working, and breaking a key changes that key alone.
- Proved: a broken key stays broken for the whole trip, and keys break only when the piano hits the road or tears off a door. While there are keys to lose, a door alone costs five and a crash at least three. A door that's been slammed is never hit. The trip is over exactly when the piano has reached the hall, lost its last key or missed a tour's curtain, and the count and the clock are then final.
- Only tested: how many more keys a fast crash breaks, and that about three in four are at the end that's hit.

### Taps, drags and the keyboard

**A tap feeds only the board that was tapped, and once at most.** The glove fetches that very board, at the same speed as for the keyboard.

- **A tap** is a press that's let go within 0.3 seconds, and was never more than 10 pixels from where it began. Anything else is a drag. Both pick the board that was there at the press, and a cat or a door comes first.
- **Taps wait their turn** while the glove is busy or another finger is dragging, and each waiting board shows its number in the queue. The glove takes the earliest tapped board that's free, and never turns back from a free one that it has set out for.
- **A tap adds nothing** if, as it begins or ends, its board is waiting, is being fetched for an earlier tap, or is in hand. Nor does a tap anywhere on a carried board, as it's drawn, whichever board it's passing. A tap on a board that's well clear of it still counts.
- **A tapped board that's bearing weight** stays put, stays marked and keeps its turn for when it's free. It never holds up a tap on a free board, and the glove holds on to it only while no tapped board is free.
- **Taps outlast** a pause or a crash, but never carry into another trip or street.
- **A drag** forgets the taps, and drops the glove's board where it is. A press picks its board up at once, unless the glove is busy. Then it does so as soon as it can't be a tap.
- **One finger drags at a time.** A finger that's still pressing a board when another lifts from a tap can drag that board, however far it has already moved. During a real drag, a second finger can't.
- **The keyboard** takes the handiest board and the most urgent nuisance, and can't set a board down. Only a pointer can choose.
- **←** forgets the taps and snatches the handiest board. If the glove has set out for a tapped board that's free, it feeds that one instead. A board that ← has snatched waits for →, and taps wait behind it. If that board is tapped before the glove gets to it, it's fed, once.

How this is checked:

- Proved: once the page has chosen a board for a tap, that board goes last in the queue of taps, unless it's already there or in hand. No board is ever there twice.
- Proved: unless it's on the keyboard's errand or a pointer has hold of a board, the glove goes for the free tapped board that it has set out for, or else the earliest that's free. While it's working on taps, it moves no other board, and so none that bears weight.
- Proved: as the glove works, a board leaves the queue exactly when the glove feeds it, and the rest keep their order. ← empties the queue, apart from a free board that the glove has set out for.
- Only tested: that the page chooses the board that was tapped, and tells a tap from a drag. So is that the glove gets there and how fast, that waiting boards are marked, and that a drag or a new trip forgets the taps.
- Only tested, when taps are mixed with the keyboard or a drag: that waiting taps keep their turn, and that no board is fed twice.

### On tour

A tour takes one piano to hall after hall, against the clock, for money. Its number, from 1 to 9999, fixes all its streets, and a link such as `/?tour=42` offers it on the title card.

- **The streets** are each 120 meters long, with a layout of their own. The first three are as steep and busy as Adagio, Allegro and Presto, and later ones as Presto.
- **The curtain** is 70 seconds away on the first street, and 5 fewer on each later one, down to 10. The clock starts when the movers first let go, even if the brake is on. It runs through crashes, stops for a pause, and warns of its last ten seconds. Arriving exactly at zero is on time.
- **A hall** pays $1 for each working key and $2 for each whole second left. It pays once, and only if it's reached on time with a working key.
- **The tuner** mends keys at a hall for $3 each, lowest first. Nobody else mends one, so each street starts with exactly the keys that the last one left, and those that the tuner mended.
- **The purse** is the fees less the repairs, and is never negative.
- **The tour ends** when you end it at a hall, or on the spot when the clock runs out or the last key breaks. That street pays nothing, even if the piano then slides to the hall.
- **The last card** says how many halls paid a fee, and lists the keys that each street left working, before any repairs. If the list doesn't fit, a line under it says which way to scroll.
- **The best final purse** is remembered, however the tour ended. A tour never changes a route's best. From the pause, "Start over" restarts the whole tour. "Menu" there, or a reload, abandons it and records nothing.

How this is checked:

- Proved: the purse always equals the streets' recorded fees less $3 for each recorded repair, and is never negative. It starts empty, and only the end of a street or the tuner changes it.
- Proved: the end of a street adds $1 a working key and $2 a whole second left if the piano is at the hall with a working key and the curtain wasn't missed. Otherwise it adds nothing, and the tour ends. Each fee adds one to the count of halls that paid, and nothing else changes that count.
- Proved: only a finished trip down the current street can pay, a tour never goes back to a street, and a tour that has ended never changes.
- Proved: each street's clock starts with that street's full time. A running clock counts down by just the time that it's told has passed, and the curtain is missed only if that would take it below zero. No move puts time back, or undoes a missed curtain.
- Proved: a tour takes back exactly the keys that a trip ended with, and sends the next trip out with exactly the keys that it has. Between the two, only the tuner changes them, and only at a hall.
- Proved: the tuner mends the lowest broken keys and breaks none, for $3 each. That's as many as were asked for, unless fewer are broken or can be paid for.
- Only tested: that the clock starts when the movers let go and keeps pace with the trip, that the page hands back the same trip that the tour sent out, and that the best purse is saved.

### Buttons and windows

Until a trip is over, a tap on Pause always pauses it. Pause and Sound each answer a tap once, whatever other fingers are doing, unless the finger has slid off. A card's buttons are the browser's own, and answer a tap only when no other finger is down.

In any window of at least 320 by 568, or at least 640 by 280, every card shows its choices whole without scrolling, and clips nothing at the sides. Its other contents may scroll up and down.

### Where the proofs stop

The proofs cover the tour, the glove and the five calls by which the page changes a trip: `grab`, `release`, `shoo`, `advance` and `take_events`. A sixth call would be held to the rules about keys and the board in hand, but would need its own claims about tipping and the final count.

A trip moves in steps of up to a hundredth of a second. The balance point's formula, the growing tilt and what counts as a crash are proved for one such step. That `advance` takes those steps, and so that the piano moves at all, is only tested.

The proofs say nothing of a call that panics, and the tilt's range is checked as the game runs. Nor do they rule out a figure that's not a number (NaN), and the count is proved final only if the speed is a number, and not negative. Trips with generated moves test that none of that happens.

The streets, the cats, the drains, the second that a door gives, what pushing gains and costs, the controls and everything that the page shows are tested and not proved. The page tests play a whole trip and tours to each of their three endings, one of them eleven streets long, and read the boards, the bar, the plumb bob and the keys back from the canvas. They tap Pause and Sound with up to four other fingers down, and measure each of the five cards in 75 sizes of window. No test listens to the sound.

## The code

The program and its tests are in site/src, and the styles are in site/style.css.

- **The rules** are in rules/, which knows nothing about the page. trip.stet is one trip, glove.stet queues the taps, and demo.stet plays behind the title card. A tour's streets, clock and money are in itinerary.stet, curtain.stet and tour.stet.
- **The state** is in game.stet. Taps and drags come in through fingers.stet, which asks layout.stet what was pressed. The keys come in through controls.stet, and efforts.stet knows what's holding the brake or the push.
- **The views** are put together in app.stet, and draw/ paints the canvas. The cards that end a street are results.stet, hall.stet and finale.stet, which share their frame in count.stet.
- **The tests** share their helpers in playing.tests for the page, and in rules/fixtures.tests and the top of rules/trip.tests for the rules.

Some things are written twice on purpose. rules/rulebook.stet defines "support", "beyond", "balance point" and "bears weight" for the proofs, and shares no function or constant with the code. So to change one of those, change it in both. The spec functions, the figures in claims, and the tests' plain models and hand-worked pixels stay apart from the code for the same reason.

The page uses Stet's look, icons, dialogs, toasts, shortcuts and data table. It leaves out extra/sortable and extra/gestures, which reorder lists and pan pictures, since a board is a shape on a canvas that's dragged to a moving place. Nor do the taps of extra/gestures fit, since they're for one pointer at a time, and their limits can't be set. It has no tooltips, because its only two icons are the usual ones for sound and pause.
