// The accounts as they're open on the screen.
import ./accounts { Account }
import ./earnings { Earnings }
import ./names
import ./sheet { Sheet }

pub type Book {
  pub readonly accounts: Frozen<List<Account>>,
  // The part of a name that the list is narrowed to.
  pub typed: Text = "",
  // A position in the narrowed list.
  pub cursor: Size = 0,
}

pub fn Book.new(depot: Sheet, earnings: Earnings) -> Book {
  Book { accounts: Frozen.of(accounts.list(depot, earnings)) }
}

// Returns the positions of the accounts that match what's typed.
pub fn Book.narrowed(self) -> List<Size> {
  part = names.key(@typed)
  List<Size>
    .filled_by(@accounts.size, at => at)
    .filter(at => @accounts.value[at].key.contains(part))
}

pub fn Book.selected(self) -> Account? { @accounts.value[try @narrowed().get(@cursor)] }

pub fn Book.refresh(edit self, depot: Sheet, earnings: Earnings) {
  @accounts = Frozen.of(accounts.list(depot, earnings))
}
