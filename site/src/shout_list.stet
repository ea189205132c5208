// The shouts of a finished stop, each with its verdict, its par, its cost and a way to practice it.
import fields
import extra/data_table
import ./commentary
import ./costs { Scored }
import ./game
import ./practice { practice_from }
import ./review { Review }
import ./words { seconds }

data Line { number: Int, verdict: Text, par: Text, cost: Text }
Line is fields.Fields

fn line_for(scored: Scored) -> Line {
  Line {
    number: scored.shout.number,
    verdict: commentary.judgment(scored.shout),
    par: seconds(scored.par),
    cost: seconds(scored.cost),
  }
}

pub view ShoutList(review: Review) {
  live columns = [
    data_table.column("number", "Shout", sortable: false),
    data_table.column("verdict", "Verdict", sortable: false),
    data_table.column("par", "Par", sortable: false, numeric: true),
    data_table.column("cost", "Cost", sortable: false, numeric: true),
    data_table.actions_column("Practice"),
  ]
  live table = data_table.table(review.card.shouts.map(line_for), line => "{line.number}", @columns)
  live costliest = review.card.costliest()

  <h3>"The shouts"</h3>
  if @costliest is some(worst) {
    <p class="lesson">{commentary.lesson(review.stop, worst)}</p>
  }
  <data_table.Table table={@table} label="The shouts" cards={false} class="shouts">
    view cell(line, field) {
      scored = review.card.shouts.get(line.number - 1) else return
      match field {
        "verdict" => {
          <span class="grade-{commentary.grade(scored.shout).name}">{line.verdict}</span>
          if line.number <= review.kept {
            " "
            <b class="kept">"Kept"</b>
          }
          if review.first_coached is some(first) and line.number >= first {
            " "
            <b class="coached">"Coach"</b>
          }
          if @costliest?.shout.number == some(line.number) {
            " "
            <b class="costliest">"Costliest"</b>
          }
        }
        "actions" => if line.number > 1 {
          <button
            class="small"
            aria-label="Practice from shout {line.number}"
            on.click={game.start(practice_from(review.card, line.number))}
          >
            "Practice"
          </button>
        }
        else => "{@table.cell_text(line, field)}"
      }
    }
  </data_table.Table>
  <p class="muted">
    "Par is the best time if the coach takes over at that shout or a later one, or not at all. A shout costs what it adds to par."
  </p>
}
