// The Pairs tab: every pair that shares a screen, including those that the queue leaves out.
import fields
import extra/data_table { DataTable }
import ../state/findings
import ../state/navigation
import ./names { names_of, screens_showing }
import ./status { PairPicture, StatusBadge, status_of }

// `rank` is the pair's position in `findings.closest_first`.
data PairRow { rank: Int, names: Text, screens: Text, size: Int, likeness: Int, status: Text }
PairRow is fields.Fields

pub view PairsTab() {
  live columns = [
    data_table.column("names", "Pair"),
    data_table.column("screens", "Screens"),
    data_table.column("size", "Size", numeric: true),
    data_table.column("likeness", "Likeness", numeric: true),
    data_table.column("status", "Status", filter: true),
    data_table.actions_column("Actions", width: 88),
  ]
  live rows = List.filled_by(findings.closest_first.size, row_at)
  live table = data_table.table(@rows, row => "{row.rank}", @columns)

  <header class="heading">
    <hgroup>
      <h2>"{@rows.size.with_noun("pair", "pairs")} seen together"</h2>
      <p>"Flash any pair to change its verdict, or to judge one that the queue left out."</p>
    </hgroup>
  </header>
  <section class="block">
    <DataTable table={@table} label="Pairs">
      view cell(row, field) { <Cell row={row} field={field}/> }
    </DataTable>
  </section>
}

fn row_at(rank: Int) -> PairRow {
  pair = findings.closest_first[rank]
  PairRow {
    rank,
    names: names_of(pair),
    screens: screens_showing(pair),
    size: pair.size,
    likeness: findings.likeness_of(pair),
    status: status_of(pair).label,
  }
}

view Cell(row: PairRow, field: Str) {
  pair = findings.closest_first.get(row.rank) else return

  match field {
    "names" => <span class="row"><PairPicture pair={pair}/>{row.names}</span>
    "screens" => "{row.screens}"
    "size" => "{row.size} px"
    "likeness" => "{row.likeness}%"
    "status" => <StatusBadge pair={pair}/>
    else => <button
      class="small"
      aria-label="Flash {row.names} at {row.size} px"
      on.click={navigation.start_review(pair)}
    >
      "Flash"
    </button>
  }
}
