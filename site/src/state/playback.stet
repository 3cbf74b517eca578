// The one clock that both views show.
import ../rules/carousel { Tick, longest_tune, ticks_per_second }

pub type Phase = planning | running | finished

pub var phase = Phase.planning

// This is in ticks, and lies between two of them only while the music plays.
pub var time = 0.0
pub live tick: Tick = @time.floor().to_int_clamped(0, longest_tune)

pub fn show(chosen: Tick) {
  if @phase != :running { @time = F64(chosen) }
}

pub fn plan() { (@phase, @time) = (:planning, 0.0) }
pub fn start() { (@phase, @time) = (:running, 0.0) }

pub fn advance(seconds: F64, music: Tick) {
  @time = min(@time + seconds * F64(ticks_per_second), F64(music))
  if @time == F64(music) { @phase = :finished }
}
