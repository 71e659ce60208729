// What a transaction log records.
import time { Date }
import ./money { Money }

pub type ClaimNumber = Text

// A row's place in history. Rows of one day happen in the order of their lines.
pub data Stamp { date: Date, line: Int }

pub Stamp is Ordered

pub type Direction = payment | recovery

// Money that changed hands. Its reference tells a copy from another transfer of the same amount.
pub data Transfer { direction: Direction, reference: Text, amount: Money }

pub type Action = open | reopen | close | estimate(Money) | transfer(Transfer)

pub data Transaction { stamp: Stamp, number: ClaimNumber, coverage: Text, action: Action }

// Says that two claim numbers are one accident.
pub data Link { line: Int, number: ClaimNumber, other: ClaimNumber }

pub data AccidentDate { line: Int, number: ClaimNumber, date: Date }

// Something to tell the user about a line of the log.
pub data Remark { line: Int, message: Text }

// The failure for a log that can't be trusted to give the right figures.
pub data BadLog { problems: List<Remark> }

pub fn Transaction.remark(self, take message: Text) -> Remark {
  Remark { line: @stamp.line, message }
}

pub spec fn is_oldest_first(rows: [Transaction]) -> Bool {
  every later in 0..rows.size {
    every at in 0..later { rows[at].stamp <= rows[later].stamp }
  }
}
