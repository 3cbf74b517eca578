// Marks what happens in a round. It all follows from the time, so it plays backward as well.
import browser
import math { tau }
import ../rules/carousel { Tick }
import ../rules/round { Round }
import ../rules/spot { Point }
import ../rules/story { Story, Track }
import ./brush { Pen, cream, disc, faded, gold, hoop, ink, polar, red }
import ./camera { Camera }

const burst_ticks = 21.0

// Small signs on the player's line, where it meets a pole or a brass ring.
pub fn paint_marks(pen: Pen, camera: Camera, story: Story) {
  for tick in story.player.bumps { sign(pen, camera, story.player, tick, red, "×") }
  for grab in story.grabs {
    if grab is some(tick) { sign(pen, camera, story.player, tick, gold, "+") }
  }
}

fn sign(pen: Pen, camera: Camera, track: Track, tick: Tick, color: Str, symbol: Str) {
  // Once the music has started, a sign waits for its moment, so as not to spoil it.
  if 0.0 < camera.time < F64(tick) { return }
  center = camera.see(track.at(tick), tick)
  disc(pen, center, 400.0, ink)
  disc(pen, center, 340.0, color)
  brush.label(pen, center, symbol, cream, size: 560.0)
}

pub fn paint_bursts(pen: Pen, camera: Camera, round: Round, story: Story) {
  if camera.time == 0.0 or camera.tick() == round.music { return }
  notes(pen, camera.time)
  for i, track in story.rivals {
    bursts_of(pen, camera, track, round.rivals[i].character.color)
  }

  bursts_of(pen, camera, story.player, cream)
  for grab in story.grabs {
    if grab is some(tick) { burst(pen, camera, story.player, tick, gold, "Brass!") }
  }
}

fn bursts_of(pen: Pen, camera: Camera, track: Track, color: Str) {
  for tick in track.bumps { burst(pen, camera, track, tick, red, "Bonk!") }
  if track.seat is some(seat) { burst(pen, camera, track, seat.since, color, "") }
}

// Sparks fly from a walker for a moment after `start`.
fn burst(pen: Pen, camera: Camera, track: Track, start: Tick, color: Str, word: Str) {
  age = (camera.time - F64(start)) / burst_ticks
  if age < 0.0 or age >= 1.0 { return }
  center = camera.walker(track)
  spread = 600.0 + 1100.0 * age.sqrt()
  faded(pen, 1.0 - age * age, () => {
    hoop(pen, center, spread * 0.75, color, 110.0 * (1.0 - age))
    for spark in 0..10 {
      disc(pen, center + polar(spread, tau * F64(spark) / 10.0 + age), 130.0 - 70.0 * age, color)
    }

    brush.label(pen, center + Point { y: 950.0 + 400.0 * age }, word, color, size: 720.0)
  })
}

// Notes drift out of the organ for as long as it plays.
fn notes(pen: Pen, time: F64) {
  for note in 0..5 {
    flights = time / 40.0 + F64(note) / 5.0
    age = flights - flights.floor()
    center = polar(400.0 + 1500.0 * age, F64(note) * 2.5 + flights.floor())
    faded(pen, 1.0 - age * age, () => brush.label(pen, center, "♪", cream, size: 850.0))
  }
}

// Once the music has stopped, a spotlight finds whoever has no seat.
pub fn paint_spotlight(pen: Pen, camera: Camera, round: Round, story: Story) {
  if camera.tick() < round.music { return }
  loser = story.rivals.first_where(track => track.seat is none) else story.player
  center = camera.see(loser.at(round.music), round.music)
  faded(pen, 0.25, () => disc(pen, center, 1500.0, cream))
  hoop(pen, center, 1500.0, cream, 50.0)
  side = if center.y > 8000.0 { -1.7 } else if center.y < -6000.0 { 1.7 } else { 1.0 }
  brush.label(pen, center + Point { y: side * 900.0 }, "Out!", cream, size: 640.0)
}
