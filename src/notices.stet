// What's said of an entry just once, when it's published: in its receipt, and in a run's output.
// `list`, `withdraw` and `restore` print only fates, which the ledger can work out at any time.
import ./ledger { Fate }
import ./numbers { FileNumber, Position }

// `leftover` is the file to warn of. starts.stet says what that is.
pub data Notice { at: Position, fate: Fate, leftover: FileNumber? }

// Returns a notice for each entry from `first` on.
pub fn make(fates: [Fate], first: Size, leftovers: Map<Position, FileNumber>) -> List<Notice> {
  require first <= fates.size
  claim result.size == fates.size - first
  claim every done, notice in result {
    notice.at == first + done and notice.fate == fates[first + done]
  }

  List.filled_by(fates.size - first, done => {
    at = first + done
    Notice { at, fate: fates[at], leftover: leftovers.get(at) }
  })
}

pub fn Notice.is_rejection(self) -> Bool { @fate.outcome is :rejected }
