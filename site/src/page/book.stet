// The day book, and its button.
import fields
import icons { Icon }
import extra/data_table { column }
import widgets/dialog
import ../day_book { Entry }
import ../figures

var is_open = false

pub fn open() { @is_open = true }

// An entry as it's shown.
data Row {
  day: Text,
  on_time: Text,
  late: Text,
  missed: Text,
  journey: Text,
  arrival: Text,
  flood: Text,
  changed: Text,
}

Row is fields.Fields

fn Row.new(entry: Entry) -> Row {
  Row {
    day: "Day {entry.day}",
    on_time: entry.tally.on_time.with_commas(),
    late: entry.tally.late.with_commas(),
    missed: entry.tally.missed.with_commas(),
    journey: figures.minutes(entry.tally.average_journey()),
    arrival: figures.time(entry.tally.last_arrival),
    flood: if entry.had_flood { "Yes" } else { "No" },
    changed: if entry.was_changed { "Yes" } else { "No" },
  }
}

pub view BookButton() {
  <button on.click={open()}><Icon name={icons.book_open}/>"Day book"</button>
}

pub view Book(entries: [Entry]) {
  if @is_open {
    <dialog.Dialog class="book" aria-label="Day book" on.close={@is_open = false}>
      <header>
        <h2 tabindex="-1" autofocus>"The last mornings"</h2>
        <button class="small" on.click={@is_open = false}>"Close"</button>
      </header>
      if entries.is_empty() {
        <p>"The book has no days yet. A morning is added at one o'clock."</p>
      } else {
        <Mornings rows={entries.map(entry => Row(entry))}/>
      }
    </dialog.Dialog>
  }
}

view Mornings(rows: List<Row>) {
  live columns = [
    column("day", "Day", sortable: false),
    column("on_time", "On time", sortable: false, numeric: true),
    column("late", "Late", sortable: false, numeric: true),
    column("missed", "Missed", sortable: false, numeric: true),
    column("journey", "Average journey", sortable: false, numeric: true),
    column("arrival", "Last arrival", sortable: false, numeric: true),
    column("flood", "Flood", sortable: false),
    column("changed", "Map changed", sortable: false),
  ]
  live table = data_table.table(rows, row => row.day, @columns)

  <data_table.Table table={@table} label="Mornings, newest first"/>
}
