# Musical Chairs on the Carousel

A game in a web page. Three rings of carousel animals turn at different speeds, and every empty
animal has a rival running for it. Draw a dash that gets you to one first.

    stet run --watch    # serves the page; it needs Node 22.15 or later
    stet test           # the page tests need Chromium
    stet prove

It's written in Stet, whose pages are experimental. It has only been tried in Chromium.

## How to play

1. **Draw** a line from "You" over the still picture. Dashed circles show where the animals and the
   brass rings will be when you reach its end. Press on the line to draw again from there.
2. **Check** the second picture. It rides one ring, which stands still while your line bends into
   loops, so you can see which of that ring's poles you'd hit. The time slider moves both pictures.
3. **Start the music.** If you get a seat, one rival is out and the next round has a seat fewer. If
   you don't, you spend one of three tickets and try the round again. There are five rounds.

A fortune teller shows how your line will end while you draw it. She's free in the first round, and
after that takes half of the round's points. "How to play" lists the points and the keys, and the
whole game can be played by keyboard. An address such as `?carousel=12` always deals the same
rounds, as long as the same rivals go out. The browser keeps your best score and whether the sound
is on, but a reload begins a new game.

## The rules, and how they're kept

**Both views show the same position at the same tick.** It's proved that the place where a ring's
view puts you is the place on that ring that's under you from above, that no view changes the
distance between two things, and that a ring's poles and animals stand still in its own view.
Painting those positions on the two canvases is only tested, by reading their pixels.

**Each animal seats exactly one rider: the earliest arrival, with ties going to the player.** It's
proved, for every tick of any round, that no animal has two riders, that a rider is never unseated,
that a seat only goes to someone who has arrived at it, that nobody is left standing at an empty
animal that they've arrived at, and that the player is only left standing at one that was taken at
an earlier tick. What counts as arriving is only tested, and so is that every animal has a rider by
the end.

**Collisions use where a pole is at that moment.** It's proved that, in one tick of walking, someone
who's on their feet is hit exactly if they're in reach of a pole that's been turned to that tick.
That each tick of a round is walked in turn is only tested, as is the trigonometry that measures
distance. There are 30 ticks a second, so the merest graze between two of them is a miss.

These are proved too:

- No line goes through the organ, leaves the boardwalk or has an overlong stride. Each step is
  checked as it's added. That a line does reach where you point is only tested.
- A round is counted once. A loss takes one ticket, and a win takes none and puts one rival out.
- A win's receipt always adds up to more than nothing. The amounts are only tested.

Every round has a perfect dash, which gets a seat and all three brass rings and hits no pole. That's
checked on every deal, by running it, and you can watch it once the round is over. That dealing
always finds such a round is only tested. The notes of the sound are tested, but nobody has
listened to them.

## What the brief left open

- You walk your line as it's seen from above. The rings slide under you and don't carry you.
- You arrive at an animal when it's in reach while you stand at the end of your line, and then you
  ride it until the music stops. Walking past one doesn't count, except at the moment when the
  music stops, when being beside it is enough.
- A pole floors you for 0.7 seconds. Walkers pass through each other, and through the faint horses
  that already have riders.
- A rival whose animal you take waits where they are, and may take another's as it comes by.

## The code

Everything is in site/src.

| Folder | What's in it |
|-|-|
| rules/ | The game and its claims, with no vars or views. Start with carousel.stet and crowd.stet |
| state/ | The game in progress, the line being drawn, and the one clock that both views show |
| paint/ | The canvas painting |
| sound/ | The waltz, and the organ that plays it |
| views/ | The markup |

The page uses Stet's look, dialog, tabs, toasts, tooltips, shortcuts, icons, data_table and undo.
