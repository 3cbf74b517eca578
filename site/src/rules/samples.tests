// Values that several files' tests share.
import ./spot { Spot }

pub fn at(radius: Int, degrees: Int) -> Spot { Spot { radius, angle: degrees * 100 } }
