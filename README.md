# Musical Chairs on the Carousel

This is a game in a web page. Three rings of carousel animals turn at different speeds, and every
empty animal has a rival running for it. You draw a dash that gets you to one first, past striped
poles and through brass rings, and then the music plays and everyone runs.

## How to run and play it

The game is written in Stet, whose pages are experimental, and it has only been tried in Chromium.
With Node 22.15 or later, run this in the project's folder:

    stet run

1. Open <http://127.0.0.1:8080/?carousel=7>.
2. In the first picture, "From above", Otto's dotted blue line ends in a small blue circle, above
   "You" and a little to the right. Click the middle of that circle, and a line is drawn to it.
3. The page says "I foresee a seat" and "You reach the Zebra at 4.17s, 0.33s before Otto." The times
   differ a little if you click off center.
4. Press "Start the music". After seven seconds the page says "You have a seat!" and "Otto is out.",
   and your score is 100. "Next round" takes you on.

You can also drag a line from "You", or press on your line to draw again from there. Dashed circles
show where the animals and the brass rings will be when you reach its end, and dashes show where
you'll go while you stand there, for up to one lap from above. Arrowheads show which way each ring
turns, with one for the slowest ring and three for the fastest.

The second picture rides one ring, which stands still while your line bends into loops, so you can
see which of that ring's poles you'd hit. The time slider moves both pictures. The whole game can be
played by keyboard, and "How to play" lists the keys and the points.

## The rules

### These must always hold

1. **Both pictures show the same position at the same tick.** There are 30 ticks a second.
2. **Each animal seats exactly one rider.** It goes to the earliest arrival, who keeps it until the
   music stops. You win a tie, and between two rivals the one who's listed first does.
3. **Collisions use where a pole is at that moment.** A graze between two ticks doesn't count.
4. **There's one seat fewer each round.** The first of the five rounds has five. If you get a seat,
   the rival who has none is out for good. If you don't, you spend one of your three tickets, and
   try the round again if you have any left. Each try is counted only once.
5. **Whoever stands on a gripping ring keeps to the same spot of it,** and nobody else on foot is
   carried. Standing is a Wait, or any tick after the line's last step.
6. **A first try is the round as it's dealt, and on a retry no rival leaves their start for 0.2s.**
7. **What's said of a miss is true of that line in that round.**
8. **A carousel's number always deals the same rounds, as long as the same rivals go out.** The
   numbers run from 1 to 99999, and an address with any other gets a random carousel.
9. **Every round has a perfect dash,** which gets a seat and all three brass rings and hits no pole.

### Walking and sitting

- You walk your line as it's seen from above, while the rings slide under you. It can't go through
  the organ or past the fence, or outlast the music.
- You arrive at an animal when it's in reach and you're on your feet with nowhere left to walk. A
  Wait at the end of your line counts, but one in its middle doesn't, and nor does walking past. As
  the music stops, being beside an empty animal is enough.
- A pole floors you for 0.7s. You lie where you fell, as seen from above, and then the rest of your
  line follows as drawn, late. No pole hits you while you're down or in the saddle. Walkers pass
  through each other, and through the faint horses that already have riders.
- A rival whose animal you take stands at the end of their line, and takes another's if it comes by.
- The inner ring grips from round 2, the middle from round 3 and the outer from round 4, and the
  boardwalk never does. A place on a border belongs to the ring inside it. The top of the page names
  the rings that grip, and both pictures give them teeth.
- A Wait adds 0.2s to your line. On a gripping ring that's an arc, which may be faster than walking.
  Drawing goes on from its end, and the arrow keys steer from the way that it was heading.

### Trying again

- A retry keeps your line, and the same rings, animals, poles and brass rings. A third try is the
  same race as the second. From the press of "Try again", all that's shown, said and scored goes by
  the rivals' new times.
- A rival walks the same line as before, 0.2s late, unless that would now meet a pole or miss their
  animal. Then it's bent so that it doesn't, and takes just as many steps.
- If no such line is found, the rival stands or walks for longer, though the page still says "0.2s
  head start". Should they then be due after the music would stop, it plays on to the next whole
  second. Otherwise the music is as it was.

### What the page tells you

- How your line ends is said after the music, or while you draw if you have the fortune teller.
  She's free in the first round. After that you can ask her, and she takes half of that round's
  points. A win is always worth some points.
- If you arrive at an animal that's taken, you're told how late you were. Any other miss names the
  empty animal on your ring that comes nearest once you're on your feet with nowhere left to walk,
  and how far out of reach it is, rounded up to a centimeter. Of equals, it's the first listed, and
  an animal still counts as empty at the tick when its rival sits. If there's no such animal, the
  page says that none comes by.
- If the same line would get a seat with no poles in the round, the page adds which, and when.
- After a win or your last ticket, you can watch the perfect dash in the round as you last played
  it, with its time in the heading. Once it has played, "Back to your run" brings back everything as
  it stood when your music stopped, including the clock and the ring that the second picture was
  riding. You can go to and fro, and go on from either, without changing a score, ticket or result.
- The browser keeps your best score, and whether the sound is on.

### Windows and the keyboard

- At any size and zoom, each picture is the whole carousel, and a press draws where it appears to. A
  swipe on the first picture draws, and one on the words or the controls scrolls.
- A window that's wider than it's tall, from 568 by 320 up, opens with both pictures and the main
  button wholly in sight, none covering another, and each picture at least 200 pixels across. Where
  its usual layout wouldn't do that, it gets a low one, with the button and the words beside the
  pictures. Upright windows never do, and any under 568 pixels wide keeps the phone's layout.
- The music never moves the keyboard's focus, unless that's on "Ask the fortune teller", which goes
  when the round is over. "Back to your run" hands it to "Watch a perfect dash".
- A control that's switched off does nothing, but it keeps the focus, and Tab still stops at it.
- Holding down Enter or G counts as one press, so it never spends a second ticket.

### Two limits

- The arrow keys do nothing while a line heads straight into the fence, until you back up with ↓.
- A swipe in the thin margin beside the first picture draws.

## What's proved and what's only tested

`stet prove` checks the proofs, and `stet test` runs the tests, which need Chromium. The proofs work
out where everyone is and who wins. They trust the trigonometry, which speed is which ring's, and
constants such as each reach, and none says that the code never panics.

These are proved, for any line that you draw:

- **The pictures (rule 1).** On each tick, the camera that says where to paint things gives the same
  place in both views. No view changes a distance, and a ring's poles and animals stand still in its
  own view.
- **Seats (rule 2).** A seat only goes to someone who has arrived, and is never shared or lost.
  Nobody loses an animal to a later arrival, you don't lose one to a tie, and you get a seat as soon
  as you've stopped, on your feet, with an empty animal in reach. In any dealt round or retry, every
  animal ends with a rider, and just one walker has no seat.
- **Poles and brass rings (rule 3).** Whoever is on their feet follows their line, is floored
  exactly when a pole is in reach at that tick, and stays down for the whole time. A rider goes with
  their animal. A brass ring is grabbed at the first tick at which it's in reach.
- **Rounds (rules 4 and 6).** Seats, rivals and tickets go as rule 4 says, and a win is worth
  something. In every deal all three rings turn, at different rates. Only a retry has a head start,
  and a third try is like the second. On a retry each rival stands for 0.2s and is due at least that
  much later, on the same fairground, to music that's no shorter. No proof limits how much later.
- **Gripping (rule 5).** The rule holds of a line that starts at "You" and whose waits were drawn
  for that round, as every rival's are. Wait draws the right arc for the carousel that it's given,
  each round grips as listed, and a border belongs to the ring inside it.
- **Misses (rule 7).** The nearest miss, and the seat that you'd get without the poles, are worked
  out truly. The distance is more than nothing, and a winner has neither.
- **Lines.** None goes through the organ or past the fence, or has an overlong stride, since each
  stride is checked as it's added. Adding steps never changes the earlier ones.
- **The record** that the pictures and the score come from has everyone's true places, bumps and
  seats. While you plan without the fortune teller, it has you on your line just as it's drawn.

Two things are checked on every deal, which is dealt again if it fails. One is the perfect dash
(rule 9). The other is that each rival's line misses the poles and ends in time beside their own
animal and no other, which is checked on every retry too. The proof that every animal ends with a
rider rests on that check.

The rest is only tested:

- Tests find that dealing always finds a round, and a retry always finds the rivals their lines. If
  a retry found none, "Try again" would report an error. They also find that a rival keeps a line
  that's still clear, that the perfect dash stays perfect, and that a winning line wins a retry.
- Rule 8 is tested by a checksum of the first twenty carousels.
- The tie between two rivals, the scoring, the words and their rounding, and the arrival at a taken
  animal are tested by examples. What's said of a dash is also compared with a plain model.
- The painting is tested by reading pixels. Between two ticks each picture blends in a straight
  line, so the two can differ, by under 6 mm for a walker at the fence.
- After every event, the page's tests check that your line starts at "You", fits the music and has
  the right arcs, and that a round is counted as won just when you were shown getting a seat.
- What a press or a key does, watching the perfect dash, the focus, the layouts and what's saved are
  tested on the page, with phones and touches emulated. The swipe in the margin has no test.
- The notes of the sound are tested, but nobody has listened to them.

[AGENTS.md](AGENTS.md) says where the code and the tests are.
