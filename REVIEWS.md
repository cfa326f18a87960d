# Reviews

## 2027-01-08, after "Correct a farmer's name from her line"
**No bug found.** All of this was tried in the built program, on a terminal of 80x24:
- Correcting names, joining farmers, paying, canceling and undo, by hand and in 45 random sessions.
  Nothing panicked, and a restart gave the same accounts and papers. In the 20 sessions that watched
  the notes and receipts at every entry, none changed.
- Names with Ɔ, ɛ, combining marks, invisible characters or 300 letters, odd dates, and the largest
  weight and premium. Whatever was accepted could be opened again.
- A `sheet.json` that's empty, cut short or a link out of the folder, a second copy started through a
  link, and the folder moved while in use. Each was refused with a message.
- A kill in the middle of replacing 800 premium lists. The next start finished them, kept every old
  list as canceled, and changed no note.
- Seasons of 20,000 deliveries in 800 lots, separate or each taking the last one's remainder.

### For the owner to decide
Each of these was seen and could hurt someone, but may be as you want it. The worst is first.
1. **A wrong join can't be undone after a restart.** Ama and Kofi have each earned 500.00, and Ama is
   paid. Join her to Kofi, and restart. Parting them takes removing the premium, canceling the dispatch,
   correcting each delivery with `e`, and dispatching again. Even then her payment stays in Kofi's
   account, though its receipt says Ama: she's shown as owed 500.00 again, and he as owed nothing, until
   it's canceled and entered again. The question before a join doesn't say that it lasts.
2. **A `sheet.json` that's put back while the program is open is lost at the next entry.** It's written
   over with no warning, and no copy is kept. A delivery that only the restored file had was gone.
3. **F6 takes over another farmer's struck-out deliveries without asking.** D1 is Yaw Owusu's 50 kg,
   struck out, and D2 is Yaw Owuso's 100. Change Owuso to Owusu, and then back with F6. Nothing is
   asked, and D1 now reads Owuso. When D1 is brought back with `x`, Owuso has all 150 kg.
4. **A join can move other farmers' money** (an open question in NOTES.md). Kofi, Ama Mensah and Ama
   Mensa have 100 kg each in a lot with GHS 100, and Kofi is paid his 33.34. After the two Amas are
   joined, he's overpaid by 0.01. It stays small: in 800 lots, one join gave her 0.04 more than her two
   accounts had, and moved nine others by up to 0.02. The total was the same.
5. **Only the last canceled paper of each name is kept.** Lower a premium from 1,000 to 800, and then
   correct a name in that lot. The list for 1,000, which farmers may have signed, is gone. Likewise,
   pay Ama and undo, and then pay Kofi and undo. Both receipts were P1, and only Kofi's is kept.
6. **A misspelling isn't pointed out the second time.** Record "Ama Mensa", strike it out, and later
   make the same slip. She gets a new account, but isn't called new to the sheet.
7. **Two farmers can share a statement's file.** "Kofi Owusu-Ansah" and "Kofi Owusu Ansah" have separate
   accounts, but F4 writes both to `statement-Kofi-Owusu-Ansah.txt`, one over the other.
8. **F6 can take longer than starting, which the ticket rules out,** though too briefly to hold up a
   clerk. With 20,000 deliveries in 800 separate lots with premiums, a start took 0.05 s. F6 took up to
   0.19 s with 5 farmers, and 0.12 s with 30. With 300 it met the target, also with remainders (1.1 to
   1.7 s, against over 2 s).

## 2027-01-08, a second review, of the table, the lots and the terminal
**No bug found.** The first review looked mostly at names and accounts, so this one looked elsewhere.
All of it was tried in the built program:
- 100 random sessions in the table, with drying, combining, correcting, hiding, paying and undo. Their
  457 dispatch notes, their premium lists and their payday lists agreed with exact fractions, worked
  out afresh from `sheet.json`. A restart changed no file. Twelve of them were typed both in a burst
  and a key at a time, and left the same files.
- Odd numbers, Tab, Delete and pastes in a cell, typing onto a figure that's filled in, a lot that gets
  wetter, and weighing, reopening, dispatching and canceling twice.
- Pasted control characters and bytes that aren't UTF-8 in names, through to receipts and a restart.
- Resizing from 1x1 to 300x100 in the table, forms, pages and accounts, and reading long pages to the end.
- Closing the terminal, SIGTERM and Ctrl-C with a form open. Each ended the program, and lost no entry.
- Odd folder names, and 19 hand edits of `sheet.json`. Those that broke a rule were refused with a
  message. A folder or a link in a paper's place was reported, and the paper filed once that was gone.
- 20,000 deliveries in 800 lots that are all combined into one, and then sent in 64 parts. It started
  in 1.2 s, and an entry took 0.03 s.

### For the owner to decide
These are in addition to the eight above. Each was seen, and the worst is first.

9. **A name typed in the table can take back a payment unnoticed.** Pay Ama 500.00, press Esc, and type
   "kusi" as if the accounts were still open. The `u` undoes her payment, and the `s` clears the message
   that says so. Her receipt is renamed as canceled, and she's owed 500.00 again. There's no redo.
10. **Nothing warns that `sheet.json` is older than the papers, or missing.** Pay Ama 500.00, quit, and
    put back the sheet from before. It starts with no message and shows her as owed 500.00, although
    `P1-receipt.txt` is still in the folder, so she could be paid twice. With no `sheet.json` it starts
    empty, also with no message, and the first `l` renames the real L1's papers as canceled.
11. **A refused cell is easy to miss, and shifts the entries after it.** D1, D2 and D3 hold 50, 60 and
    70 kg. Type 55, 40 and 30 down a lot, with Enter after each. The 55 is refused and the cursor stays,
    so D1 gives 40 and D2 gives 30, and the refusal is gone from the screen. Also, Tab does nothing in a
    cell, so 1, Tab, 2, Enter records 12 kg.
12. **Correcting a delivery can cost a lot its certification with no message.** D1 is 100 kg at 7.5%, and
    L1 takes it and weighs the same. Correct D1's moisture to 12. The table now says "no" for L1, but
    the message is only "D1 is 100.00 kg from Ama, who is new to this sheet." A weighing would have said it.
13. **While hiding is on, a second `x` strikes out the next delivery.** The first one's row goes, and the
    cursor lands on the next, so `x` doesn't bring it back as the help says. The message does name D2.
14. **Starting slows sharply past one season of remainders.** With a premium on each lot, and each taking
    the last one's remainder, 20,000 deliveries in 800 lots start in 1.7 s. In 4,000 lots they take 9 s.
    With 60,000 in 2,400 lots, as after three seasons in one folder, a start takes 19 s and a statement 6 s.
