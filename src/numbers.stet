// The three kinds of number that refer to the ledger. Using one for another doesn't compile.

// Where an entry is in the ledger, counting from 0. Users never see it.
pub type Position = Int

// Each entry has a receipt of its own. They count from 1.
pub type ReceiptNumber = distinct Int

// A file has an entry for each time that it arrived, and goes by the number of its first receipt.
pub type FileNumber = distinct Int

pub fn ReceiptNumber.at(position: Position) -> ReceiptNumber {
  claim Int(result) == position + 1

  ReceiptNumber(position + 1)
}

pub fn FileNumber.first_at(position: Position) -> FileNumber { FileNumber(position + 1) }

pub fn FileNumber.first_position(self) -> Position { Int(self) - 1 }
