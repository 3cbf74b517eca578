// Which ring the second view rides.
import ../rules/carousel { Ring, ring_under }
import ../rules/spot { Spot }

pub var ring = Ring.outer
pub var follows_line = true

// "Back to your run" returns to the ring that was being ridden when the player's music stopped.
var remembered = @ring

pub fn choose(chosen: Ring) { @ring = chosen }

pub fn remember() { @remembered = @ring }
pub fn restore() { @ring = @remembered }

pub fn set_following(is_on: Bool) { @follows_line = is_on }

// Moves to the ring that's under the tip of the line, unless the player has turned that off.
pub fn follow(tip: Spot) {
  if @follows_line and ring_under(tip) is some(under) { @ring = under }
}
