// The club's book of every year's yarn.
import fields
import extra/data_table
import widgets/dialog
import ../front_page
import ../rules/applause { applause, ribbons }
import ../rules/club { Club, founding_year }
import ../saving/save
import ../words/score { score }

pub data Entry {
  year: Int,
  part: Int,
  fish: Int,
  snow: Int,
  road: Int,
  board: Int,
  ribbons: Int,
  applause: Int,
}

pub Entry is fields.Fields

// The newest is first.
fn entries(club: Club) -> List<Entry> {
  var found = List<Entry>()
  for year in reverse founding_year..club.year() {
    yarn = club.yarn_of(year) else panic("every past year has a yarn")
    found.push(Entry {
      year,
      part: yarn.part(),
      fish: yarn.size(:fish),
      snow: yarn.size(:snow),
      road: yarn.size(:road),
      board: yarn.size(:board),
      ribbons: ribbons(yarn).size,
      applause: applause(yarn),
    })
  }

  found
}

// The table draws these, for sorting. Quick presses of them all count, since shield.stet lets them
// by.
pub const heading_buttons = "th button"

pub view RecordBook(on.close) {
  live columns = [
    data_table.column("year", "Year", width: 80),
    data_table.column("part", "Part", width: 80, numeric: true),
    data_table.column("fish", "Fish, ft", width: 110, numeric: true),
    data_table.column("snow", "Snow, ft", width: 110, numeric: true),
    data_table.column("road", "Road, mi", width: 110, numeric: true),
    data_table.column("board", "Table, ft", width: 110, numeric: true),
    data_table.column("ribbons", "Ribbons", width: 110, numeric: true),
    data_table.column("applause", "Applause", width: 110, numeric: true),
  ]
  live table =
    data_table.table(entries(save.club), entry => "{entry.year}", @columns, is_paged: false)

  fn open(year: Int) {
    front_page.read_yarn(year)
    on.close()
  }

  <dialog.Dialog class="record-book" aria-label="The record book" on.close={on.close()}>
    <header>
      <h2>"The record book"</h2>
      <button on.click={on.close()}>"Close"</button>
    </header>
    <p>"Each year’s yarn is the record until the next is sworn to. Pick a year to read it."</p>
    <data_table.Table table={@table} label="Yarns" class="in-pane" style.max-height="60vh">
      view cell(entry, field) {
        if field == "year" {
          <button
            class="link"
            aria-label="Read the yarn of {entry.year}"
            on.click={open(entry.year)}
          >
            "{entry.year}"
          </button>
        } else if field == "applause" {
          <span class="applause">{score(entry.applause)}</span>
        } else {
          "{@table.cell_text(entry, field)}"
        }
      }
    </data_table.Table>
  </dialog.Dialog>
}
