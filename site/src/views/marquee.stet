// The page's title, and how the game stands.
import icons { Icon }
import ../rules/commentary
import ../rules/game { rounds, tickets_per_game }
import ../sound/organ
import ../state/dialogs
import ../state/progress

pub view Marquee() {
  <header class="marquee">
    <h1>"Musical Chairs " <small>"on the Carousel"</small></h1>
    <p id="grip">{commentary.grip(progress.round.carousel)}</p>
    <dl>
      <div><dt>"Round"</dt><dd id="round">"{progress.current.round_number()} of {rounds}"</dd></div>
      <div><dt>"Tickets"</dt><dd><Tickets left={progress.current.tickets}/></dd></div>
      <div><dt>"Score"</dt><dd id="score">{progress.current.points().with_commas()}</dd></div>
    </dl>
    <div class="row">
      <button class="small" on.click={dialogs.show_help(true)}>"How to play"</button>
      <MuteButton/>
    </div>
  </header>
}

view MuteButton() {
  label = if organ.is_muted { "Turn the sound on" } else { "Turn the sound off" }

  <button class="icon small" aria-label={label} data-tip={label} on.click={organ.toggle_mute()}>
    <Icon name={if organ.is_muted { icons.volume_x } else { icons.volume_2 }}/>
  </button>
}

view Tickets(left: Int) {
  <span class="tickets" role="img" aria-label="{left} left">
    for ticket in 0..tickets_per_game {
      <span class.spent={ticket >= left}><Icon name={icons.ticket}/></span>
    }
  </span>
}
