// What each of a layout's occasional jobs costs.
import fields
import extra/data_table { Query }
import ../rules/jobs { LongCycle }
import ../rules/layout { max_pieces }
import ../rules/wording { seconds, whole }

data Cost { job: Text, station: Text, once_in: Text, long_cycle: Text, loss: Text }
Cost is fields.Fields

pub view JobList(long_cycles: [LongCycle]) {
  live rows = long_cycles.map(it => Cost {
    job: it.job.name,
    station: "{it.station.number} {it.station.piece.name}",
    once_in: whole(it.job.once_in),
    long_cycle: seconds(it.lap.cycle.time),
    loss: seconds(it.loss),
  })

  live columns = [
    data_table.column("job", "Job and station", sortable: false),
    data_table.column("once_in", "Once in", sortable: false, numeric: true),
    data_table.column("long_cycle", "Long cycle", sortable: false, numeric: true),
    data_table.column("loss", "Loss", sortable: false, numeric: true),
  ]
  live table =
    data_table.table(@rows, row => row.station, @columns, Query { page_size: max_pieces })

  <data_table.Table table={@table} label="Occasional jobs" class="jobs" cards={false}>
    view cell(row, field) {
      if field == "job" {
        <span class="job">"{row.job} "<small>"at {row.station}"</small></span>
      } else {
        <span class="figure">{@table.cell_text(row, field)}</span>
      }
    }
  </data_table.Table>
}
