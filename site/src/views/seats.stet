// The round's animals, with who's due at each and, in the end, who has it.
import ../paint/figures
import ../rules/cast { Character }
import ../rules/commentary { in_seconds }
import ../state/playback
import ../state/progress
import ../state/shown

pub view Seats() {
  <ul class="seats" aria-label="Seats">
    for animal, rival in progress.round.rivals key rival.character {
      <li style.color={rival.character.color}>
        <Portrait character={rival.character}/>
        <b>{rival.character.animal.title}</b>
        if shown.story.rider_of(animal, progress.round) is some((name, since))
            and since <= playback.tick
            and shown.is_revealed {
          <span class="taken">"{name} sat at {in_seconds(since)}"</span>
        } else {
          <span>"{rival.character.title} due at {in_seconds(rival.route.ticks())}"</span>
        }
      </li>
    }
  </ul>
}

pub view Portrait(character: Character) {
  <svg viewBox="-55 -57 110 94" aria-hidden="true" stroke-linecap="round" stroke-linejoin="round">
    for i, shape in figures.animal_of(character) key i {
      if shape.width > 0.0 {
        <path d={shape.path} fill="none" stroke={shape.color} stroke-width={shape.width}/>
      } else {
        <path d={shape.path} fill={shape.color}/>
      }
    }
  </svg>
}
