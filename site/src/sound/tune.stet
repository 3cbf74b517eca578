// What can be heard at each tick: the organ's waltz, and the player's luck.
import ../rules/carousel { Tick }
import ../rules/story { Story }

pub table Voice | loudness: F64 | seconds: F64 {
  melody        | 0.05          | 0.4
  bass          | 0.2           | 0.35
  chord         | 0.06          | 0.16
  bell          | 0.16          | 0.8
  thud          | 0.2           | 0.25
}

// A pitch is a MIDI number, so 60 is middle C.
pub data Note { voice: Voice, pitch: Int }

pub fn Note.hertz(self) -> F64 { 440.0 * (F64(@pitch - 69) / 12.0).exp2() }

const ticks_per_quaver = 4
const quavers_per_bar = 6
const rest = 0

data Bar { melody: List<Int>, bass: Int, chord: List<Int> }

const waltz: List<Bar> = [
  Bar { melody: [79, rest, 78, 79, 84, rest], bass: 48, chord: [64, 67] },
  Bar { melody: [76, rest, 75, 76, 79, rest], bass: 43, chord: [64, 67] },
  Bar { melody: [77, rest, 74, rest, 71, 74], bass: 50, chord: [62, 65] },
  Bar { melody: [81, rest, rest, rest, 79, rest], bass: 43, chord: [59, 65] },
  Bar { melody: [81, rest, 80, 81, 84, rest], bass: 41, chord: [60, 65] },
  Bar { melody: [79, rest, 76, rest, 72, 76], bass: 43, chord: [60, 64] },
  Bar { melody: [74, 76, 77, 79, 81, 83], bass: 43, chord: [59, 65] },
  Bar { melody: [84, rest, 79, rest, 76, rest], bass: 48, chord: [64, 67] },
]

pub fn notes_at(tick: Tick, story: Story) -> List<Note> {
  var notes = waltz_at(tick)
  if story.player.bumps.has(tick) { notes += played_by(:thud, [38, 39]) }
  if story.grabs.has(tick) { notes += played_by(:bell, [96, 103]) }
  if story.player.seat?.since == tick { notes += played_by(:bell, [84, 88, 91]) }
  notes
}

// The bass takes the first beat of each bar, and the chord the other two: oom, pah, pah.
fn waltz_at(tick: Tick) -> List<Note> {
  if tick % ticks_per_quaver != 0 { return [] }
  quavers = tick / ticks_per_quaver
  bar = waltz[quavers / quavers_per_bar % waltz.size]
  quaver = quavers % quavers_per_bar
  backing: List<Note> = match quaver {
    0 => played_by(:bass, [bar.bass])
    2 | 4 => played_by(:chord, bar.chord)
    else => []
  }

  backing + played_by(:melody, [bar.melody[quaver]])
}

fn played_by(voice: Voice, pitches: [Int]) -> List<Note> {
  pitches.filter(pitch => pitch != rest).map(pitch => Note { voice, pitch })
}
