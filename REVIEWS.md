# Reviews

## 2027-01-08, of fc19228

### Bug: a picture that's 300 pixels wide when the page opens shows only its top half

- **Input.** Open `?carousel=7` in a window of 324 by 700, at one device pixel to a CSS pixel. Both
  pictures do it in a window of 1280 by 631 CSS pixels at 0.8, which is a zoom of 80%. At 500 by
  965 and a ratio of 1, only the ring's view does.
- **Right answer.** The whole carousel, round, as at a width of 323 or 325. SPEC.md says that both
  views always show the same position at the same tick.
- **What it did.** The top half of the carousel is stretched over the whole square. "You", Zita and
  Bruno can't be seen at their starts, "Drag from here" points at the organ, and a press doesn't
  draw where it appears to. It stays so through the music, until the window is resized. Seen in the
  release build, in Chromium. Few windows are just such a size.

### For the owner to decide

- **A "0.2s head start" can be 2.1s.** README.md asks about this, and gave 1.5s as the worst seen.
  On carousel 17010, win four rounds by one click each: the middle lane at 20°, the outer at 195°,
  the middle at 215° and the inner at 145°. Lose round 5 and try again. Otto was due at 4.07s and
  is now due at 6.17s. He stands for 1.73s, and the music lasts 7s in place of 5s. The page still
  says "You have a 0.2s head start." About one retry in 970 has a rival more than 0.2s late, nearly
  all in rounds 3 to 5. Carousel 7 has one: in round 4 against Mabel and Felix, she goes from 4.83s
  to 5.43s. "Try again" took about a second in those two.
- **At the fence, ← and → can do nothing.** On carousel 7, click the outer lane at 40° and then the
  fence at 40°. Six presses of each key leave the line at 3.17s, and nothing says to back up first.

### What else was tried, and held

- Every deal and retry of carousels 10,001 to 99,999, with every set of rivals: 2.8 million, in a
  native build of the rules. Each was dealt, and each found its rivals a line.
- On the page in Chromium: games of random lines on four carousels, in which the fortune teller
  always said what then happened. A robbed rival taking another's seat. Shortcuts with the focus
  on the slider, the switch and a tab. A drag let go outside the picture, a line of only a Wait, Undo
  after Clear, double clicks on the scorecard's buttons, full storage and a corrupt best score.
- 300,000 random lines all reached where they were pointed.
- Grazes between two ticks, for straight lines in round 5 of 600 carousels. The deepest that wasn't
  a hit was 31 mm, which is about a pixel, and within what README.md says.

## 2027-01-08, of e77ed3b

No new bug. The one above is still there, at 324 by 700 with a phone's scrollbars. All of this is
from the release build in Chromium, with phones and touches emulated, unless it says otherwise.

### For the owner to decide

- **A challenge only shares its first round for certain.** "Copy a challenge" says "The link leads
  to this very carousel", and only README.md adds that the same rivals have to go out. On carousel
  7, click the middle lane at 70°, and Otto goes out. Click the inner lane at 90° instead, and Felix
  does. Round 2 then has other poles and brass rings, and every ring turns the opposite way.
- **A small phone on its side is hard to play on.** At 667 by 331 the picture is 643 pixels tall,
  in the 276 above the button, and "You" starts out of sight. A swipe on the picture, or in the
  margin beside it, draws and doesn't scroll. One such swipe drew a line of 6.57s.
- **"Watch a perfect dash" replaces your own result for good.** Win carousel 7 by the middle lane at
  70°, and watch it. Your run and its receipt can't be had back. "Your line takes 1.60s" stays above
  a dash of 4.70s, and the picture marks Mabel "Out!", though it's Otto who is.
- **"Start the music" drops the keyboard's focus.** Start it by Enter. When it's over, Enter doesn't
  press "Try again", and one Tab or Shift+Tab goes past that button. G still works.

### What else was tried, and held

- The proved rules, on the page. A model written apart from the code read what both canvases painted
  at every tick of 146 runs, in 35 random games by mouse and by touch, 47 of the runs being retries.
  It agreed on both views, poles, gripping, seats, the head start, the words, points and tickets.
  It skipped 37 more, where the fortune teller's picture hid the end of the line.
- The 111 tests of the rules, painting and tune pass as JavaScript, which the gate doesn't try.
  2,000 deals and their retries have the same checksum there as in a native build.
- In all 421 frames of one run, the views agreed on each walker's distance from each pole to 4 mm.
- A tab hidden during the music, which pauses it. Muting, and the best score, in two tabs. A refused
  clipboard. Odd addresses. 389 undos in a row. Steering at the organ's wall. The help, W or the
  right button in the middle of a drag, and G or W while the slider is held.
