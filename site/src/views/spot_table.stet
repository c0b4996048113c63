import extra/data_table
import ../play
import ../rules/reading { readings, verdict }
import ./swatch { Swatch }

pub view SpotTable() {
  live columns = [
    data_table.column("name", "Spot", sortable: false),
    data_table.column("asks", "Asks for", sortable: false, has_data: false),
    data_table.column("has", "Has", sortable: false, has_data: false),
    data_table.column("off_by", "Off by", numeric: true),
  ]
  live table =
    data_table.table(readings(play.shown), row => "{row.number}", @columns, is_paged: false)

  <section class="spots">
    <data_table.Table table={@table} label="Spots" cards={false}>
      view cell(row, field) {
        match field {
          "name" => <span>
            <b class="spot-number" class.matched={row.off_by == 0}>"{row.number}"</b>" {row.name}"
          </span>
          "asks" => <Swatch shade={row.wanted}/>
          "has" => <Swatch shade={row.actual}/>
          else => <span><small>{verdict(row.wanted, row.actual).words}</small>" {row.off_by}"</span>
        }
      }
    </data_table.Table>
  </section>
}
