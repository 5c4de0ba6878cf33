// Every overtone as a row of a table, including those that are too crowded or too high to draw.
import fields
import extra/data_table { column }
import widgets/dialog { Dialog }
import ../pitch/wording
import ../workbench
import ./chart { Chart }

data Row { ratio: Text, hertz: Int, direct: F64, folded: F64, merged: F64 }
Row is fields.Fields

fn rows(listed: Chart) -> List<Row> {
  (listed.overtones + listed.too_high).map(overtone => Row {
    ratio: "×{listed.exact_ratio(overtone).written()}",
    hertz: (overtone.ratio * listed.key_hertz).round().to_int_clamped(),
    direct: chart.share(overtone.bar.direct),
    folded: chart.share(overtone.bar.folded),
    merged: chart.share(overtone.bar.amplitude()),
  })
}

fn percent_or_dash(share: F64) -> Text {
  if share < 0.0005 { "–" } else { "{(100.0 * share).to_fixed(1)}%" }
}

// `age` is the time since the strike, which is none for full orbits.
pub view OvertoneTable(listed: Chart, age: F64?, on.close) {
  live columns = [
    column("ratio", "Times the key", sortable: false),
    column("hertz", "Hertz", numeric: true),
    column("direct", "Direct", numeric: true),
    column("folded", "Folded back", numeric: true),
    column("merged", "Together", numeric: true),
  ]
  live table = data_table.table(rows(listed), row => row.ratio, @columns)

  <Dialog class="reference" aria-label="Overtones" on.close={on.close()}>
    <header>
      <h2>{chart.title("Overtones", age)}</h2><button on.click={on.close()}>"Close"</button>
    </header>
    <data_table.Table
      table={@table}
      label="Overtones"
      empty={
        if workbench.system.is_silenced_by_muting() {
          wording.muted_silence
        } else if age is none {
          "A silent system has no overtones."
        } else {
          "Nothing is heard at this moment."
        }
      }
    >
      view cell(row, field) {
        match field {
          "direct" => "{percent_or_dash(row.direct)}"
          "folded" => "{percent_or_dash(row.folded)}"
          "merged" => "{percent_or_dash(row.merged)}"
          else => "{@table.cell_text(row, field)}"
        }
      }
    </data_table.Table>
    <data_table.Footer table={@table}/>
  </Dialog>
}
