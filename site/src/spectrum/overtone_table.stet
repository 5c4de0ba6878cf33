// Every overtone as a row of a table, including those that are too crowded or too high to draw.
import fields
import extra/data_table { column }
import widgets/dialog { Dialog }
import ./chart { Chart }

data Row { ratio: Text, hertz: Int, percent: F64, origin: Text, sidebands: Int }
Row is fields.Fields

fn rows(layout: Chart) -> List<Row> {
  (layout.overtones + layout.too_high).map(overtone => Row {
    ratio: "×{layout.exact_ratio(overtone).written()}",
    hertz: (overtone.ratio * layout.key_hertz).round().to_int_clamped(),
    percent: (100.0 * chart.share(overtone.bar.amplitude())).round_to(1),
    origin: overtone.origin().label,
    sidebands: overtone.bar.parts,
  })
}

pub view OvertoneTable(layout: Chart, on.close) {
  live columns = [
    column("ratio", "Times the key", sortable: false),
    column("hertz", "Hertz", numeric: true),
    column("percent", "Amplitude, %", numeric: true),
    column("origin", "Origin"),
    column("sidebands", "Sidebands", numeric: true),
  ]
  live table = data_table.table(rows(layout), row => row.ratio, @columns)

  <Dialog class="reference" aria-label="Overtones" on.close={on.close()}>
    <header><h2>"Overtones"</h2><button on.click={on.close()}>"Close"</button></header>
    <data_table.Table table={@table} label="Overtones" empty="A silent system has no overtones."/>
    <data_table.Footer table={@table}/>
  </Dialog>
}
