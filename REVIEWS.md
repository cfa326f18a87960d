# Reviews

## 2027-01-08, after "Correct a farmer's name from her line"
**No bug found.** All of this was tried in the built program, on a terminal of 80x24:
- Correcting names, joining farmers, paying, canceling and undo, by hand and in 45 random sessions.
  Nothing panicked, and a restart gave the same accounts and papers. In the 20 sessions that watched
  the notes and receipts at every entry, none changed.
- Names with Ɔ, ɛ, combining marks, invisible characters or 300 letters, odd dates, and the largest
  weight and premium. Whatever was accepted could be opened again.
- A `sheet.json` that's empty, cut short or a link out of the folder, a second copy started through a
  link, and the folder moved while in use. Each was refused with a message.
- A kill in the middle of replacing 800 premium lists. The next start finished them, kept every old
  list as canceled, and changed no note.
- Seasons of 20,000 deliveries in 800 lots, separate or each taking the last one's remainder.

### For the owner to decide
Each of these was seen and could hurt someone, but may be as you want it. The worst is first.
1. **A wrong join can't be undone after a restart.** Ama and Kofi have each earned 500.00, and Ama is
   paid. Join her to Kofi, and restart. Parting them takes removing the premium, canceling the dispatch,
   correcting each delivery with `e`, and dispatching again. Even then her payment stays in Kofi's
   account, though its receipt says Ama: she's shown as owed 500.00 again, and he as owed nothing, until
   it's canceled and entered again. The question before a join doesn't say that it lasts.
2. **A `sheet.json` that's put back while the program is open is lost at the next entry.** It's written
   over with no warning, and no copy is kept. A delivery that only the restored file had was gone.
3. **F6 takes over another farmer's struck-out deliveries without asking.** D1 is Yaw Owusu's 50 kg,
   struck out, and D2 is Yaw Owuso's 100. Change Owuso to Owusu, and then back with F6. Nothing is
   asked, and D1 now reads Owuso. When D1 is brought back with `x`, Owuso has all 150 kg.
4. **A join can move other farmers' money** (an open question in NOTES.md). Kofi, Ama Mensah and Ama
   Mensa have 100 kg each in a lot with GHS 100, and Kofi is paid his 33.34. After the two Amas are
   joined, he's overpaid by 0.01. It stays small: in 800 lots, one join gave her 0.04 more than her two
   accounts had, and moved nine others by up to 0.02. The total was the same.
5. **Only the last canceled paper of each name is kept.** Lower a premium from 1,000 to 800, and then
   correct a name in that lot. The list for 1,000, which farmers may have signed, is gone. Likewise,
   pay Ama and undo, and then pay Kofi and undo. Both receipts were P1, and only Kofi's is kept.
6. **A misspelling isn't pointed out the second time.** Record "Ama Mensa", strike it out, and later
   make the same slip. She gets a new account, but isn't called new to the sheet.
7. **Two farmers can share a statement's file.** "Kofi Owusu-Ansah" and "Kofi Owusu Ansah" have separate
   accounts, but F4 writes both to `statement-Kofi-Owusu-Ansah.txt`, one over the other.
8. **F6 can take longer than starting, which the ticket rules out,** though too briefly to hold up a
   clerk. With 20,000 deliveries in 800 separate lots with premiums, a start took 0.05 s. F6 took up to
   0.19 s with 5 farmers, and 0.12 s with 30. With 300 it met the target, also with remainders (1.1 to
   1.7 s, against over 2 s).
