// A slider over the length of the tune, with a pin where each walker stops.
import ../paint/brush { cream }
import ../rules/carousel { Tick }
import ../rules/commentary { in_seconds }
import ../state/playback
import ../state/progress
import ../state/shown

pub view Timeline() {
  <section class="timeline">
    <b id="clock">{in_seconds(playback.tick)}</b>
    <div>
      <div class="pins" aria-hidden="true">
        for rival in progress.round.rivals key rival.character {
          <Pin
            tick={rival.route.ticks()}
            name={rival.character.title.first_bytes(1)}
            color={rival.character.color}
          />
        }
      </div>
      <input
        type="range"
        aria-label="Time"
        aria-valuetext={in_seconds(playback.tick)}
        min="0"
        max={progress.round.music}
        aria-disabled={playback.is_playing}
        value={playback.tick}
        on.input={playback.seek(value)}
      />
      <div class="pins below" aria-hidden="true">
        <Pin tick={shown.story.player.walked} name="You" color={cream}/>
      </div>
    </div>
    <p>"Music stops" <b id="music">{in_seconds(progress.round.music)}</b></p>
  </section>
}

view Pin(tick: Tick, name: Str, color: Literal) {
  <span style.left="{100.0 * F64(tick) / F64(progress.round.music)}%" style.color={color}>
    {name}
  </span>
}
