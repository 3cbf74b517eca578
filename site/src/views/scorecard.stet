// The end of a game: how each round went, and ways to go again.
import browser
import fields
import icons { Icon }
import extra/data_table
import widgets/dialog
import widgets/toasts
import ../rules/deal { brass_per_round }
import ../rules/game { Win }
import ../state/progress
import ../state/session
import ./seats { Portrait }

pub data Line { round: Text, animal: Text, out: Text, brass: Text, points: Int }
pub Line is fields.Fields

fn lines_for(wins: [Win]) -> List<Line> {
  List.filled_by(wins.size, i => Line {
    round: "{i + 1}",
    animal: wins[i].robbed.animal.title,
    out: wins[i].left_standing.title,
    brass: "{wins[i].score.brass} of {brass_per_round}",
    points: wins[i].score.points(),
  })
}

action copy_challenge() {
  skip if running

  link = "{window.location.origin}{window.location.pathname}?carousel={progress.current.seed}"
  boast = "I scored {progress.current.points().with_commas()} at Musical Chairs on the Carousel."
  if await Clipboard.write("{boast} {link}") {
    toasts.show(
      "Copied. The link starts with the same first round. Later rounds depend on who goes out.",
      kind: :success,
    )
  } else {
    toasts.show("This browser wouldn't copy it. The link is {link}", kind: :error, duration: 0s)
  }
}

pub view Scorecard(on.close) {
  <dialog.Dialog class="scorecard" aria-label="Scorecard" on.close={on.close()}>
    <div class="parade">
      for i, win in progress.current.wins key i { <Portrait character={win.robbed}/> }
    </div>
    <h2 tabindex="-1" autofocus>
      if progress.current.rivals.is_empty() { "The last one riding!" } else { "Out of tickets" }
    </h2>
    <p id="total">
      <b>"{progress.current.points().with_commas()} points"</b>
      " on carousel no. {progress.current.seed}. Your best is {progress.best.with_commas()}."
    </p>
    <Rounds wins={progress.current.wins}/>
    <div class="row">
      <button on.click={copy_challenge()}><Icon name={icons.link}/>"Copy a challenge"</button>
      <button on.click={session.start_game(progress.current.seed)}>"Same carousel"</button>
      <button class="primary" on.click={session.start_game(progress.random_seed())}>
        "New carousel"
      </button>
    </div>
  </dialog.Dialog>
}

view Rounds(wins: List<Win>) {
  live columns = [
    data_table.column("round", "Round", sortable: false),
    data_table.column("animal", "You rode", sortable: false),
    data_table.column("out", "Out", sortable: false),
    data_table.column("brass", "Brass", sortable: false),
    data_table.column("points", "Points", sortable: false, numeric: true),
  ]
  live table = data_table.table(lines_for(wins), line => line.round, @columns, is_paged: false)

  <data_table.Table
    table={@table}
    label="Rounds"
    empty="You didn't get a seat this time."
    cards={false}
  />
}
