// Plays notes through Web Audio.
import browser
import storage
import ./tune { Note }

var audio: AudioContext? = none
live saved_mute = storage.slot("muted", false)
pub live is_muted = @saved_mute.value

pub fn toggle_mute() { @saved_mute.set(not @is_muted) }

// A browser only allows sound to begin from a click or a key, so call this from one.
pub fn wake() {
  if @audio is none and window.supports("AudioContext") { @audio = AudioContext() }
}

pub fn play(note: Note) {
  context = @audio else return
  if @is_muted { return }
  wave: OscillatorType = match note.voice {
    :melody => :square
    :bass | :chord => :triangle
    :bell => :sine
    :thud => :sawtooth
  }

  now = context.current_time
  end = now + note.voice.seconds
  volume = GainNode(context)
  volume.gain.set_value_at_time(0.0, now)
  volume.gain.linear_ramp_to_value_at_time(note.voice.loudness, now + 0.01)
  volume.gain.exponential_ramp_to_value_at_time(0.002, end)
  volume.connect(context.destination)

  pipe = OscillatorNode(context, frequency: note.hertz(), type: wave)
  pipe.connect(volume)
  pipe.start(now)
  pipe.stop(end)
}
