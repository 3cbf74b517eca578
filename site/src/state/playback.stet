// What's on show, and the one clock that both views go by.
import ../rules/carousel { Tick, longest_tune, ticks_per_second }

pub type Music = playing | stopped

// The pictures show the line that's being drawn, the player's run of it, or the dash that the round
// was built around.
pub type Show = plan | own_run(Music) | perfect_dash(Music)

pub var showing = Show.plan
pub live is_playing = @showing is :own_run(:playing) | :perfect_dash(:playing)

// This is in ticks, and lies between two of them only while the music plays.
pub var time = 0.0
pub live tick: Tick = @time.floor().to_int_clamped(0, longest_tune)

pub fn seek(chosen: Tick) {
  if not @is_playing { @time = F64(chosen) }
}

pub fn show(chosen: Show, from: Tick = 0) { (@showing, @time) = (chosen, F64(from)) }

pub fn advance(seconds: F64, music: Tick) {
  @time = min(@time + seconds * F64(ticks_per_second), F64(music))
  if @time < F64(music) { return }
  @showing = match @showing {
    :plan => :plan
    :own_run(_) => :own_run(:stopped)
    :perfect_dash(_) => :perfect_dash(:stopped)
  }
}
