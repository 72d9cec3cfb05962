// Keeps the card in the browser, and shows it.
import fields
import storage
import extra/data_table
import widgets/dialog { Dialog }
import ./card { Card, Score }
import ./course { Hole }
import ./game
import ./round { Round }
import ./wording { length_text }

live saved = storage.slot("scorecard", Card {})

pub fn record(played: Round) {
  // Only the player's own round is recorded, and never a link's.
  proved require identical(game.own, some(played))
  claim Card.record(_, played) called

  @saved.change(it => it.record(played))
}

pub data Line { hole: Hole, finish: Text, mulligans: Int }
pub Line is fields.Fields

fn line_for(hole: Hole, score: Score) -> Line {
  finish = if score.centimeters == 0 { "Holed" } else { "{length_text(score.centimeters)} away" }
  Line { hole, finish, mulligans: score.mulligans }
}

pub view Scorecard(on.close) {
  live lines =
    @saved.value.best.map((hole, score) => line_for(hole, score)).sorted_by(line => line.hole)
  live columns = [
    data_table.column("hole", "Hole"),
    data_table.column("finish", "Best finish", sortable: false),
    data_table.column("mulligans", "Mulligans", numeric: true),
    data_table.column("journey", "Journey", has_data: false),
  ]
  live table = data_table.table(@lines, line => "{line.hole}", @columns, is_paged: false)

  <Dialog aria-label="Scorecard" class="scorecard" on.close={on.close()}>
    <h2>"Scorecard"</h2>
    <data_table.Table
      table={@table}
      label="Best finishes"
      empty="Finish a hole, and your best result will be kept here."
      cards={false}
      style.max-height="50vh"
    >
      view cell(line, field) {
        match field {
          "hole" => <a href="?hole={line.hole}" on.click={on.close()}>"Hole {line.hole}"</a>
          "journey" => if @saved.value.journeys.get(line.hole) is some(journey) {
            <a href={journey.watch_address(line.hole)} on.click={on.close()}>"Watch"</a>
          }
          else => <span>"{@table.cell_text(line, field)}"</span>
        }
      }
    </data_table.Table>
    <footer><button autofocus on.click={on.close()}>"Close"</button></footer>
  </Dialog>
}
