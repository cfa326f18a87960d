Each row is a delivery, or a lot that's been weighed. Each column is a lot.
A cell holds the kilograms that its lot takes from its row.

A lot is filled, dried and weighed. Then it gets a row, so that other lots
can take from it, and whatever is left of it can be dispatched.

Moving
  Arrows, Page Up, Page Down, Home, End
  h       hide or show what's used up or sent

The cell
  0-9     type kilograms, and then Enter, Tab or an arrow
  Esc     go on, if what you typed was refused
  a       take all that the row has left
  Delete  take nothing

Deliveries
  n       record a new one
  e       correct the one in this row
  x       strike it out, or bring it back

Lots
  l       begin a new one
  w       weigh the one in this column after drying, or correct that
  o       open it again, to change what it takes
  d       dispatch what's left of it
  c       cancel its dispatch
  p       record the premium that was paid for it
  Enter   read its makeup, dispatch note and premium shares (Left and Right)

Farmers' accounts
  f       open them, and then type any part of a name to narrow the list
  Ctrl-U  list everyone again
  Enter   read the statement of the farmer on this line
  F2      pay her, from her line or her statement, and file her receipt
  F3      cancel one of her payments
  F4      write out the payday list for printing, or the statement that's open
  F5      undo the last change, even a payment, without asking
  F6      correct her name, on all of her deliveries and her account
  F1      read this help
  Esc     go back

Everything is saved as you go
  u       undo the last change, after a yes if it's a payment
  q       quit

Figures with ~ are forecasts, for drying to 7.5% moisture. A loss below zero
is a gain. Red marks an unexplained loss or gain of more than 1%.
