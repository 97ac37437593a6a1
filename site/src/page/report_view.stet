// A trial's report, as it's shown in the panel.
import fields
import extra/data_table
import ../crowd/tally { Share, Tally }
import ../scene/ink { channels }
import ../scene/shades
import ../trial/logbook { Entry }
import ../trial/report { Figure, Report, average, evening_numbers }
import ./listing
import ./reading

pub view ReportView(entry: Entry) {
  if reading.showing is :unstored(_) {
    <p class="danger" role="alert">
      "The browser couldn't store this trial, so the list is as it was."
    </p>
  }
  if reading.loop_shades is some(loop_shades) {
    <Key range={loop_shades.range}/>
    <p class="subject" role="status">
      if reading.subject is some(subject) {
        {entry.report.figures_at(subject)}
      } else {
        <span class="muted">"With Look, choose a loop or a counter."</span>
      }
    </p>
  } else {
    <p class="other-plan">"This report is of another plan, not the one in the hall."</p>
  }
  <div class="scroller" role="group" aria-label="The report" tabindex="0">
    <Slowest report={entry.report}/>
    <Overall entry={entry}/>
    <Evenings report={entry.report}/>
  </div>
}

view Key(range: (Share, Share)?) {
  <div class="shade-key" role="group" aria-label="The loops' average fetch times">
    if range is some((quickest, slowest)) {
      <span>"Quick {average(quickest)}"</span>
      <span class="ramp">
        for color in shades.colors {
          (red, green, blue) = channels(color)
          <span style.background-color="rgb({red} {green} {blue})"></span>
        }
      </span>
      <span>"Slow {average(slowest)}"</span>
    }
    (red, green, blue) = channels(shades.unused_color)
    <span class="unused" style.border-color="rgb({red} {green} {blue})"></span>
    <span>"Unused"</span>
  </div>
}

view Slowest(report: Report) {
  live slowest = report.slowest()

  if not @slowest.is_empty() {
    <div class="slowest" role="group" aria-labelledby="slowest-title">
      <h3 id="slowest-title">"Slowest loops, by fetch time"</h3>
      for index, (rail, share) in @slowest key rail {
        <button
          aria-current={reading.present is not none and reading.subject == :rail(rail)}
          disabled={reading.present is none}
          on.click={reading.point_out(rail)}
        >
          <span class="rank">"{index + 1}"</span>
          <span>{average(share)}<small>{share.guests.with_noun("guest", "guests")}</small></span>
        </button>
      }
    </div>
  }
}

view Overall(entry: Entry) {
  live columns = {
    var tallies: List<(Text, Tally)> = [("This trial", entry.report.overall())]
    if listing.book.tried_before(entry) is some(earlier) {
      tallies.push(("Before: {earlier.title}", earlier.report.overall()))
    }

    tallies
  }

  <Figures
    class="overall"
    label="Overall"
    headings={["Overall"] + @columns.map(column => column.0)}
    rows={Figure.all.map(figure => Row {
      label: figure.label,
      cells: @columns.map(column => figure.of(column.1)),
    })}
  />
}

view Evenings(report: Report) {
  shown = [Figure.kept, :average, :longest, :overdue, :long_waits]

  <Figures
    class="evenings"
    label="Each evening"
    headings={["Evening"] + shown.map(figure => Text(figure.label))}
    rows={List.filled_by(evening_numbers.size, index => Row {
      label: "{evening_numbers[index]}",
      cells: shown.map(figure => figure.of(report.evenings[index])),
    })}
  />
}

data Row { label: Text, cells: List<Text> }
Row is fields.Fields

// The first heading goes over the rows' labels, and the others over their cells.
view Figures(label: Str, headings: List<Text>, rows: List<Row>, ...div) {
  live columns = List.filled_by(
    headings.size,
    index => data_table.column("{index}", headings[index], numeric: index > 0, has_data: false),
  )
  live table = data_table.table(rows, row => row.label, @columns)

  <data_table.Table table={@table} label={label} cards={false} ...>
    view cell(row, field) {
      if field.to_int() is some(column) and column > 0 {
        {row.cells[column - 1]}
      } else {
        {row.label}
      }
    }
  </data_table.Table>
}
