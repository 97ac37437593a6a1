// A trial's report, as it's shown in the panel.
import fields
import extra/data_table
import ../trial/report { Figure, Report, evening_numbers }
import ./reading

pub view ReportView(report: Report) {
  if not reading.is_of_present_plan {
    <p class="other-plan">"This report is of another plan, not the one in the hall."</p>
  }
  <div class="scroller" tabindex="0">
    <Overall report={report}/>
    <Evenings report={report}/>
  </div>
}

view Overall(report: Report) {
  live overall = report.overall()

  <Figures
    class="overall"
    label="Overall"
    headings={["Overall", "Figure"]}
    rows={Figure.all.map(figure => Row { label: figure.label, cells: [figure.of(@overall)] })}
  />
}

view Evenings(report: Report) {
  shown = [Figure.kept, :average, :longest, :overdue, :long_waits]

  <Figures
    class="evenings"
    label="Each evening"
    headings={["Evening"] + shown.map(figure => Text(figure.label))}
    rows={List.filled_by(evening_numbers.size, index => Row {
      label: "{evening_numbers[index]}",
      cells: shown.map(figure => figure.of(report.evenings[index])),
    })}
  />
}

data Row { label: Text, cells: List<Text> }
Row is fields.Fields

// The first heading goes over the rows' labels, and the others over their cells.
view Figures(label: Str, headings: List<Text>, rows: List<Row>, ...div) {
  live columns = List.filled_by(
    headings.size,
    index => data_table.column("{index}", headings[index], numeric: index > 0, has_data: false),
  )
  live table = data_table.table(rows, row => row.label, @columns)

  <data_table.Table table={@table} label={label} cards={false} ...>
    view cell(row, field) {
      if field.to_int() is some(column) and column > 0 { {row.cells[column - 1]} } else { {row.label} }
    }
  </data_table.Table>
}
