// The five rivals, and the animal that each of them always runs for.
import ./carousel { Tick }

pub table Animal | title: Str {
  unicorn        | "Unicorn"
  zebra          | "Zebra"
  pegasus        | "Pegasus"
  stag           | "Stag"
  pony           | "Pony"
}

// `pace` is about how many ticks a character takes to reach a seat in the first round.
pub table Character | title: Str | animal: Animal | pace: Tick | color: Literal {
  zita              | "Zita"     | :unicorn       | 125        | "#ff8fc7"
  otto              | "Otto"     | :zebra         | 140        | "#6fd3ff"
  mabel             | "Mabel"    | :pegasus       | 155        | "#c3a1ff"
  felix             | "Felix"    | :stag          | 172        | "#8fe388"
  bruno             | "Bruno"    | :pony          | 190        | "#ff9d5c"
}
