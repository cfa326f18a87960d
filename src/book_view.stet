// Draws the list of accounts, or the statement that covers it.
import extra/term_ui as ui
import extra/tui { Style }
import ./accounts { Account }
import ./amounts { Pesewas, kg_text, pesewas_text }
import ./book { Book }
import ./layout { fit_name, min_name_width }

const strong = Style { bold: true }
const headings: List<Text> = ["Kg", "Earned", "Paid", "Owed"]

// Returns true when Enter is pressed on the list.
pub fn show(edit book: Book) -> Bool {
  if book.statement is some(open) {
    ui.column(padding: (1, 0), () => {
      ui.scroll_list("statement", open.lines.size, at => ui.text(open.lines[at]))
    })

    return false
  }

  is_chosen = show_name_input(edit book)
  show_list(edit book)
  is_chosen
}

// What's typed always goes into the name, so no letter of a name can run a command.
fn show_name_input(edit book: Book) -> Bool {
  var is_entered = false
  ui.row(() => {
    ui.label(" Find a farmer: ")
    before = book.typed
    is_entered = ui.text_input("find", edit book.typed, placeholder: "type any part of her name")
    if book.typed != before { book.cursor = 0 }
  })

  is_entered
}

fn show_list(edit book: Book) {
  everyone = book.accounts.value
  total = accounts.totals(everyone)
  totals: List<Text> = [
    kg_text(total.delivered),
    pesewas_text(total.earned),
    pesewas_text(total.paid),
    pesewas_text(total.owed),
  ]
  excess: List<Text> = ["", "", "", overpaid_text(total.overpaid)]

  // No figure is wider than its total.
  widths = List.filled_by(
    headings.size,
    at => max(headings[at].size, max(totals[at].size, excess[at].size)) + 2,
  )
  shown = book.narrowed()
  ui.with_size((width, _) => {
    ui.label(line("Farmer", headings, widths, width), style: strong)
    if shown.is_empty() { ui.label(" No farmer to show.") }
    book.cursor = ui.list("accounts", shown.size, book.cursor, takes_focus: false, at => {
      account = everyone[shown[at]]
      ui.label(line(account.farmer, figures_of(account), widths, width))
    })

    ui.separator()
    ui.label(line("Total for everyone", totals, widths, width), style: strong)
    ui.label(line("", excess, widths, width), style: strong)
  })
}

fn figures_of(account: Account) -> List<Text> {
  [
    kg_text(account.delivered),
    pesewas_text(account.earned),
    pesewas_text(account.paid),
    if account.overpaid() > 0 {
      overpaid_text(account.overpaid())
    } else {
      pesewas_text(account.owed())
    },
  ]
}

fn overpaid_text(excess: Pesewas) -> Text {
  if excess > 0 { "overpaid {pesewas_text(excess)}" } else { "" }
}

// Numbers get all the room that they need. Only names are cut short.
fn line(name: Str, figures: [Text], widths: [Int], screen_width: Int) -> Text {
  room = max(screen_width - widths.sum() - 3, min_name_width)
  var text = " {fit_name(name, room)}"
  for at, figure in figures { text.add(figure.pad_start(widths[at])) }
  text
}
