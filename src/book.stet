// The accounts as they're open on the screen.
import time { Date }
import ./accounts { Account }
import ./earnings { Earnings }
import ./names
import ./positions
import ./sheet { Name, Sheet }
import ./statement

// The statement of the farmer at the cursor, and the half of it that no payment changes.
pub data Statement { lines: List<Text>, about_cocoa: Text }

fn Statement.new(take about_cocoa: Text, depot: Sheet, account: Account) -> Statement {
  text = "{about_cocoa}\n{statement.about_money(depot, account)}"
  Statement { lines: text.lines().map(line => Text(line)), about_cocoa }
}

pub type Book {
  pub readonly accounts: Frozen<List<Account>>,
  // The part of a name that the list is narrowed to.
  pub typed: Text = "",
  // A position in the narrowed list.
  pub cursor: Size = 0,
  // It covers the list while it's open.
  pub statement: Frozen<Statement>? = none,
}

pub fn Book.new(depot: Sheet, earnings: Earnings) -> Book {
  Book { accounts: Frozen.of(accounts.list(depot, earnings)) }
}

// Returns the positions of the accounts that match what's typed.
pub fn Book.narrowed(self) -> List<Size> {
  part = names.key(@typed)
  positions.matching(@accounts.value, account => account.key.contains(part))
}

pub fn Book.selected(self) -> Account? { @accounts.value[try @narrowed().get(@cursor)] }

// Lists everyone, with the cursor on this farmer.
pub fn Book.go_to(edit self, farmer: Name) {
  key = names.key(farmer)
  @typed = ""
  @statement = none
  @cursor =
    @accounts.value.find_where(account => account.key == key) else panic("she has an account")
}

pub fn Book.open_statement(edit self, depot: Sheet, earnings: Earnings, today: Date) {
  account = @selected() else return
  about_cocoa = statement.about_cocoa(depot, earnings, account, today)
  @statement = Frozen.of(Statement.new(about_cocoa, depot, account))
}

// Follows a change to the sheet, and keeps the cursor on the same farmer. Her statement stays open
// if only the payments have changed, and her name hasn't.
pub fn Book.refresh(edit self, before: Sheet, after: Sheet, earnings: Earnings) {
  was_on = @selected()
  was_open = @statement.take()
  @accounts = Frozen.of(accounts.list(after, earnings))
  @cursor = @narrowed().find_where(at => @accounts.value[at].key == was_on?.key) else 0

  (some(open), some(account)) = (was_open, @selected()) else return
  if account.farmer == was_on?.farmer and after.differs_only_in_payments(before) {
    @statement = Frozen.of(Statement.new(open.about_cocoa, after, account))
  }
}
