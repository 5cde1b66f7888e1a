// Takes a file out, and puts it back. Neither changes an entry.
part of ledger

// Returns the numbers of the files that `reference`, a receipt's number or a name, could mean.
pub fn Ledger.find_files(self, reference: Str) -> List<FileNumber> {
  receipt = reference.trim_prefix("#").to_int().map(number => ReceiptNumber(number))
  var files = Set<FileNumber>()
  for at, entry in @entries {
    if receipt == ReceiptNumber.at(at) or entry.arrival.seen.name == reference {
      _ = files.add(entry.file)
    }
  }

  files.keys()
}

pub fn Ledger.withdraw(edit self, file: FileNumber) {
  // What's in force is what would be if the ledger had never had this file's entries.
  claim identical(
    @standing(),
    Ledger { ..old self, entries: (old @entries).filter(entry => entry.file != file) }.standing(),
  )

  claim @entries == old @entries
  claim every other: FileNumber {
    @withdrawn.has(other) == (other == file or (old @withdrawn).has(other))
  }

  spec earlier = @withdrawn
  _ = @withdrawn.add(file)
  proof filter_in_two_steps(@entries, file, earlier, @withdrawn)
}

pub fn Ledger.restore(edit self, file: FileNumber) {
  // The file is back in its old place, and the other withdrawals stand.
  claim @standing().in_force() == rules.files_in_force(
    (old @entries).filter(entry => entry.file == file or not (old @withdrawn).has(entry.file))
  )

  claim @entries == old @entries
  claim every other: FileNumber {
    @withdrawn.has(other) == (other != file and (old @withdrawn).has(other))
  }

  spec earlier = @withdrawn
  _ = @withdrawn.swap_remove(file)
  proof filter_same(
    @entries,
    entry => not @withdrawn.has(entry.file),
    entry => entry.file == file or not earlier.has(entry.file),
  )
}
