// What's worked out from the whole sheet, and kept so that each key needn't wait for it.
import ./certification { Verdict }
import ./earnings { Earnings }
import ./sheet { Sheet }

pub data Figures { verdicts: List<Verdict>, earnings: Earnings }

pub fn Figures.new(depot: Sheet) -> Figures {
  Figures { verdicts: certification.judge(depot), earnings: Earnings.new(depot) }
}

// This has to see the sheet after every change, as `Earnings.after` does.
pub fn Figures.after(self, depot: Sheet, renamed_lots: [Size]) -> Figures {
  Figures { verdicts: certification.judge(depot), earnings: @earnings.after(depot, renamed_lots) }
}
