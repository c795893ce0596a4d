// Where the tuning drifted, in a few words, a chart and a table.
import fields
import extra/data_table
import ./drift_chart { DriftChart }
import ./glass { Glass }
import ./wording

data Line { glass: Text, tuned: Text, slip: Text, drift: Text, points: Int }
Line is fields.Fields

fn lines(glasses: [Glass]) -> List<Line> {
  List.filled_by(glasses.size, turn => {
    glass = glasses[turn]
    Line {
      glass: glass.note.label,
      tuned: "{glass.note.interval.label} {wording.reference_name(glasses.get(turn - 1))}",
      slip: wording.signed(glass.slip()),
      drift: wording.signed(glass.drift()),
      points: glass.points(),
    }
  })
}

pub view Report(glasses: [Glass]) {
  // The rows can't be sorted, since each one follows from the one above.
  live columns = [
    data_table.column("glass", "Glass", sortable: false),
    data_table.column("tuned", "Tuned", sortable: false),
    data_table.column("slip", "Own slip", sortable: false, numeric: true),
    data_table.column("drift", "Drift", sortable: false, numeric: true),
    data_table.column("points", "Points", sortable: false),
  ]
  live table = data_table.table(lines(glasses), line => line.glass, @columns)

  <section class="report">
    <hgroup>
      <h2>"Where the tuning drifted"</h2>
      <p class="story">{wording.story(glasses)}</p>
    </hgroup>
    <DriftChart glasses={glasses}/>
    <data_table.Table table={@table} label="The eight pours" cards={false}/>
    <small>
      "Slip and drift are in cents, and a hundred cents make a semitone. "
      "A pour loses a point for each quarter cent of its own slip, and nothing for what it inherits."
    </small>
  </section>
}
