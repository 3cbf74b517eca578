# Reviews

## 2027-01-08, of fc19228

### Bug: a picture that's 300 pixels wide when the page opens shows only its top half

- **Input.** Open `?carousel=7` in a window of 324 by 700, at one device pixel to a CSS pixel. Both
  pictures do it in a window of 1280 by 631 CSS pixels at 0.8, which is a zoom of 80%. At 500 by
  965 and a ratio of 1, only the ring's view does.
- **Right answer.** The whole carousel, round, as at a width of 323 or 325. SPEC.md says that both
  views always show the same position at the same tick.
- **What it did.** The top half of the carousel is stretched over the whole square. "You", Zita and
  Bruno can't be seen at their starts, "Drag from here" points at the organ, and a press doesn't
  draw where it appears to. It stays so through the music, until the window is resized. Seen in the
  release build, in Chromium. Few windows are just such a size.

### For the owner to decide

- **A "0.2s head start" can be 2.1s.** README.md asks about this, and gave 1.5s as the worst seen.
  On carousel 17010, win four rounds by one click each: the middle lane at 20°, the outer at 195°,
  the middle at 215° and the inner at 145°. Lose round 5 and try again. Otto was due at 4.07s and
  is now due at 6.17s. He stands for 1.73s, and the music lasts 7s in place of 5s. The page still
  says "You have a 0.2s head start." About one retry in 970 has a rival more than 0.2s late, nearly
  all in rounds 3 to 5. Carousel 7 has one: in round 4 against Mabel and Felix, she goes from 4.83s
  to 5.43s. "Try again" took about a second in those two.
- **At the fence, ← and → can do nothing.** On carousel 7, click the outer lane at 40° and then the
  fence at 40°. Six presses of each key leave the line at 3.17s, and nothing says to back up first.

### What else was tried, and held

- Every deal and retry of carousels 10,001 to 99,999, with every set of rivals: 2.8 million, in a
  native build of the rules. Each was dealt, and each found its rivals a line.
- On the page in Chromium: games of random lines on four carousels, in which the fortune teller
  always said what then happened. A robbed rival taking another's seat. Shortcuts with the focus
  on the slider, the switch and a tab. A drag let go outside the picture, a line of only a Wait, Undo
  after Clear, double clicks on the scorecard's buttons, full storage and a corrupt best score.
- 300,000 random lines all reached where they were pointed.
- Grazes between two ticks, for straight lines in round 5 of 600 carousels. The deepest that wasn't
  a hit was 31 mm, which is about a pixel, and within what README.md says.
