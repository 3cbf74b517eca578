# Musical Chairs on the Carousel

A game in a web page. Three rings of carousel animals turn at different speeds, and every empty
animal has a rival running for it. Draw a dash that gets you to one first.

    stet run --watch    # serves the page; it needs Node 22.15 or later
    stet test           # the page tests need Chromium
    stet prove

It's written in Stet, whose pages are experimental. It has only been tried in Chromium.

## How to play

1. **Draw** a line from "You" over the still picture. Dashed circles show where the animals and the
   brass rings will be when you reach its end. Press on the line to draw again from there.
   Arrowheads show which way each ring turns: one for the slowest, and three for the fastest.
2. **Check** the second picture. It rides one ring, which stands still while your line bends into
   loops, so you can see which of that ring's poles you'd hit. Dashes carry the line on while you
   wait at its end. The time slider moves both pictures.
3. **Start the music.** If you get a seat, one rival is out and the next round has a seat fewer. If
   you don't, you spend one of three tickets and try the round again, with a head start. There are
   five rounds.

A fortune teller shows how your line will end while you draw it. She's free in the first round, and
after that takes half of the round's points. "How to play" lists the points and the keys, and the
whole game can be played by keyboard. An address such as `?carousel=12` always deals the same
rounds, as long as the same rivals go out. The numbers run from 1 to 99999, and any other gets a
random carousel. The browser keeps your best score and whether the sound is on.

## Windows

- At any size and zoom, each picture is the whole carousel, and a press draws where it appears to.
- A window that's wider than it's tall, from 568 by 320 up, opens with both pictures and the main
  button wholly in sight, none covering another. Each picture is at least 200 pixels across.
- Where the usual layout for its width wouldn't do that, the page uses a low one, with the button
  and the words beside the pictures and the rest under them. It finds out by measuring, when it
  opens and when the window is resized. Upright windows, and any under 568 wide, never use it.
- A swipe on the first picture draws, and one on the words or the controls scrolls.

All of that is only tested, with phones and touches emulated.

## The keyboard's focus

- The music never moves the focus. It stays on the button that started it, or where it was when you
  pressed G, or wherever you've put it since. The exception is "Ask the fortune teller", which goes
  when the round is over.
- A control that's switched off does nothing, but keeps the focus, and Tab still stops at it. So use
  views/button.stet or `aria-disabled`, and never `disabled`.
- After "Back to your run", the focus is on "Watch a perfect dash".
- Holding Enter down presses a button only once, so it never spends a second ticket.

All of that is only tested.

## Rings that grip

No ring grips in round 1, the inner does in round 2, the inner and middle in round 3, and all three
in rounds 4 and 5. A place on a border belongs to the ring inside it. The boardwalk never grips.
The top of the page names the rings that do, and both pictures give them teeth. From above, dashes
show where you'll be carried after your line ends, for up to one lap.

- Whoever stands on a gripping ring, player or rival, turns with it. Standing is a Wait, or any tick
  after the line's last step. Walking is the same on any ring.
- A Wait there adds 0.2s of arc to the line, which may be faster than walking. Drawing goes on from
  the arc's end, and the arrow keys steer from the way that it was heading.
- Someone who's floored lies where they fell, as seen from above. The rest of their line, arcs
  included, follows as drawn, late.
- You arrive once you have nowhere left to walk. A Wait at the end of the line counts, and one in
  its middle doesn't.

## A head start on a retry

After "Try again", every rival stands at their start for the first 0.2s of the music, and is due
0.2s later. A third try is the same race as the second. A first try at any round has no head start.

- The rings, animals, poles and brass rings are as they were, and your line is kept.
- A rival walks the same line as before, unless that would now meet a pole or miss their animal.
  Then it's bent so that it doesn't, and takes just as many steps. That happens in 15% to 32% of
  retries, by the round.
- If no such line is found, as in about one retry in 900, the rival stands or walks for longer.
  Should they then be due after the music would stop, it plays on to the next whole second.
  Otherwise the music is as it was.
- The page always says "0.2s head start", which is the least you get.
- From the press of "Try again", all that's shown, said and scored goes by the new times. "Watch a
  perfect dash" shows the round as you last played it.

## Watching a perfect dash

It's offered after a win, and after the last ticket is spent. While it's shown, the heading gives
its time in place of your line's.

- Once it has played, "Back to your run" brings back the pictures, pins, seats, words and receipt as
  they stood when your music stopped. That includes the clock, and the ring that the second picture
  was riding. The slider then moves through your run.
- You can go to and fro as often as you like, and the main button goes on from either.
- Neither changes a score, a ticket or a result. It's proved that a round is only counted once. The
  rest is only tested.

## What's said of a miss

It's said after the music, or by the fortune teller, and never sooner.

- If you arrive at an animal that's taken, you're told how late you were.
- Otherwise it's "You miss the Stag by 0.45 m." Of the empty animals on the ring where you stop,
  that's the one that comes nearest while you're on your feet with nowhere left to walk, and how far
  out of reach it is then, rounded up to a centimeter. Of equals, it's the first listed. An animal
  still counts as empty at the tick when its rival sits, since a tie would go to you.
- If there's no such animal or tick, it's "No empty animal comes by…".
- If the same line would get a seat with no poles in the round, the page adds which, and when.

## The rules, and how they're kept

The claims about a round are worded in rules/rulebook.stet, apart from the code that runs one, and
rules/outcomes.stet proves what follows from them. All the proofs share these gaps:

- They work out where everyone is and who wins, and stop there. The painting, the size of each
  picture, the words, and what a press or a key does are only tested.
- They trust the trigonometry, which speed is which ring's, and the constants, such as each reach.
  Those are only tested too.
- None says that the code never panics.

**Both views show the same position at the same tick.**

- Proved: the place where a ring's view puts you is the place on that ring that's under you from
  above. No view changes the distance between two things, and a ring's poles and animals stand still
  in its own view. The camera, which says where to paint each thing, gives just those places on a
  tick. Between two ticks it blends them in a straight line.
- Only tested: that the blends agree. A straight line cuts the corner of a turn, so between ticks
  the pictures can differ a little: by under 6 mm, a fifth of a pixel, for a walker at the fence.
  That both canvases get the same clock, and that things are painted where the camera says, is
  tested by reading their pixels.

**Each animal seats exactly one rider: the earliest arrival, with ties going to the player.**

- Proved, for any round and any line: no animal ever has two riders, and a rider is never unseated.
  A seat only goes to someone who has the animal in reach where it is at that tick, while they stand
  at the end of their line or as the music stops. Nobody loses an animal to a later arrival, and the
  player doesn't lose one to a tie. A player who's on their feet, with nowhere left to walk, gets a
  seat as soon as an empty animal is in reach.
- Proved, for any round that's dealt, any retry of it and any line: when the music stops, every
  animal has exactly one rider, and exactly one walker has no seat.
- Checked on every deal and every retry: each rival's line misses the poles and ends in time, beside
  their own animal and no other. The last proof rests on that. A deal that fails is dealt again, and
  on a retry the line is bent.

**Whoever stands on a gripping ring keeps to the same spot of it, and nobody else is carried.**

- Proved, for the player and the rivals at every tick on foot: someone who stands on a gripping ring
  doesn't move in that ring's view. Someone who's on the floor, or stands anywhere else, doesn't
  move from above. A stride goes from and to just where it was drawn. Each round grips as listed
  above.
- That holds of a line that starts at "You" and whose waits were drawn for that round. It's proved
  that Wait draws the right arc for the carousel that it's given, and that every rival's line is
  right for its round. That the page gives Wait the right carousel is only tested, after every event
  in the page tests.
- Only tested: the teeth, the arrowheads, the dashes and the sentence that names the rings.

**What's said of a miss is true of that line in that round.**

- Proved, for any round and any line: the animal and the distance in a loser's story are the nearest
  miss as it's defined above, there's none only if there's no such animal or tick, and the distance
  is more than nothing. The seat "without the poles" is the one that the same line gets when the
  round is run with none. A winner's story has neither.
- Only tested, by examples and against a plain model: the words, the rounding, and the arrival at an
  animal that's taken. That nothing is said too soon is tested on the page.

**A first try is the round as it's dealt, and on a retry no rival leaves their start for 0.2s.**

- Proved: a first try has no head start, a second try has one, and a third is the same race as the
  second. On a retry, whatever you draw, every rival is at their start for the first 0.2s, and is
  due at least 0.2s later. The rings, animals, poles and brass rings are the same, and the music is
  no shorter.
- No proof limits how much later a rival is, or how much longer the music plays. Tests find that
  it's nearly always just 0.2s, to the same music. The latest rival found is 2.1s late.
- Only tested: that a rival keeps their line if it's clear, that the perfect dash is still perfect,
  and that a line which wins a first try wins a retry.
- That a bent line is always found is only tested. It has been tried once for every carousel, with
  every set of rivals who could be left. If none were found, "Try again" would report an error.

**A carousel's number always deals the same rounds, as long as the same rivals go out.** That's only
tested, by a checksum of twenty carousels.

**Collisions use where a pole is at that moment.**

- Proved, for every tick of any round: whoever is on their feet takes the next step of their own
  line, or stands at its end, and is floored exactly if they're in reach of a pole that's been
  turned to that tick. They stay down for the whole daze. A rider is wherever their animal is, from
  the tick after they sit. Nobody is hit by a pole that's somewhere else. A brass ring is grabbed at
  the first tick at which it's in reach.
- There are 30 ticks a second, so a graze between two of them is a miss. The deepest one found in
  30,000 random lines came 18 mm into a pole's reach of 450. For someone who's carried along a
  ring's edge, past the next ring's poles, it works out at up to about 40.

**There's one seat fewer each round.**

- Proved: the first round has five animals, and each later one has one fewer, which are those of the
  rivals who are left. A win puts out just the rival with no seat, who never comes back, and takes
  no ticket. A loss takes one ticket and keeps the round, but for the head start. A round is counted
  once.
- Only tested, after every event in the page tests: the page counts a round as won just when it
  showed you getting a seat, and your line starts at "You" and doesn't outlast the music.

These are proved too:

- In every round that's dealt, all three rings turn, and no two at the same rate.
- The record of a round, which the pictures and the score come from, has everyone's true places,
  bumps and seats, and the brass rings that were grabbed. While you plan without the fortune teller,
  it has you on your line just as it's drawn, and carried on from its end.
- No line goes through the organ or past the fence, or has an overlong stride. Each stride is
  checked as it's added, and an arc isn't one. Adding steps never changes the earlier ones. Only
  tested: whether a press or a drag adds steps or rubs them out, that a line reaches where you
  point, and that the Wait button adds 0.2s.
- A win is always worth some points. The rest of scoring is only tested: what the receipt counts,
  the amounts, the photo finish, the fortune teller's half and the best score.

Every round has a perfect dash, which gets a seat and all three brass rings and hits no pole. That's
checked on every deal, by running it, and you can watch it once the round is over. That dealing
always finds a round that passes its checks is only tested. The notes of the sound are tested, but
nobody has listened to them.

## What the brief left open

- You walk your line as it's seen from above. The rings slide under you while you walk.
- You arrive at an animal when it's in reach while you stand at the end of your line, and then you
  ride it until the music stops. That includes any wait that the line ends with. Walking past one
  doesn't count. Being beside one as the music stops is enough, but an animal is only still empty
  then on a rare retry, when its rival is due at that very tick.
- A pole floors you for 0.7 seconds. None hits you while you're down, or in the saddle. Walkers pass
  through each other, and through the faint horses that already have riders.
- A rival whose animal you take stands at the end of their line, and may take another's if it comes
  by. A tie between two rivals goes to the one who's listed first.

## Limits

- The arrow keys do nothing while a line heads straight into the fence, until you back up.
- A swipe in the thin margin beside the first picture draws.

## The code

Everything is in site/src.

| Folder | What's in it |
|-|-|
| rules/ | The game and its claims, with no vars or views. Start with carousel.stet and crowd.stet |
| state/ | The game in progress, the line being drawn, and the one clock that both views show |
| paint/ | The canvas painting |
| sound/ | The waltz, and the organ that plays it |
| views/ | The markup |

The page uses Stet's look, dialog, tabs, toasts, tooltips, shortcuts, icons, data_table and undo.
