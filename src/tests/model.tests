// Compares the table with a simple model's, after every step of a generated history.
import ../importer
import ../standing { Entry }
import ./support/sites { Action, Contents, History, Name, Setup, Site, name_of }

// What the model knows of. There's a run after each.
type Step = Action where it is not :copy_file(_, _) | :run | :run_strictly | :restore(_)

// The model follows each file by an identity that it gives it at the upload, and knows no digests.
data Delivery { identity: Int, upload: Int, name: Name, contents: Contents, is_misread: Bool }

fn Delivery.is_refused(self) -> Bool {
  @contents != :no_rows and (@contents.is_too_bad or @is_misread)
}

data Imported { delivery: Delivery, predecessor: Contents?, is_undone: Bool = false }

fn is_in_force(files: [Imported], file: Imported) -> Bool {
  not file.is_undone
    and not files.any(other => not other.is_undone and other.predecessor == file.delivery.contents)
}

fn model_in_force(history: [Delivery]) -> List<Delivery> {
  var files = List<Imported>(), stands_for = Map<Name, Contents>()
  for delivery in history {
    Delivery { identity, name, contents, is_misread, .. } = delivery
    first = files.first_where(file => file.delivery.contents == contents and contents != :no_rows)
    if first is some(original) {
      own = List
        .filled_by(files.size, at => at)
        .filter(at => files[at].delivery.name == name and not files[at].is_undone)
      since = own[(own.find_last_where(at => files[at].predecessor == contents) else own.size)..]
      is_whole = not original.is_undone
        and not since.is_empty()
        and since.all(at => contents.text().starts_with(files[at].delivery.contents.text()))
      is_renamed = original.delivery.identity == identity
        and (is_in_force(files, original) or (own.is_empty() and not stands_for.has(name)))
      if is_whole or is_renamed { stands_for[name] = contents }
      if is_whole {
        for at in since { files[at].is_undone = true }
      }
    } else if contents == :no_rows or not (contents.is_too_bad or is_misread) {
      files.push(Imported { delivery, predecessor: stands_for.swap_remove(name) })
      if contents != :no_rows { stands_for[name] = contents }
    }
  }

  files.filter(file => is_in_force(files, file)).map(file => file.delivery)
}

// A file that has only ever been refused arrives again if its folder's format has changed.
fn model_retry(history: [Delivery], file: Delivery, setup: Setup) -> Delivery? {
  is_misread = setup[Int(file.name)] == :decimal_comma
  is_rejected = history.all(past => past.identity != file.identity or past.is_refused())
  if is_rejected and is_misread != file.is_misread { Delivery { ..file, is_misread } } else { none }
}

// Returns the identity of the file that last had these rows under this name.
fn model_resent(history: [Delivery], name: Name, contents: Contents) -> Int? {
  if contents == :no_rows { return none }
  history.last_where(past => past.name == name and past.contents == contents)?.identity
}

// Returns a file as it arrives under the name `to`, and whether that's a retry.
fn model_move(history: [Delivery], file: Delivery, to: Name, setup: Setup) -> (Delivery, Bool) {
  is_misread = if history.last_where(past => past.upload == file.upload and past.name == to)
        is some(put_back)
      and put_back.identity == file.identity {
    put_back.is_misread
  } else {
    setup[Int(to)] == :decimal_comma
  }

  arrived = Delivery { ..file, name: to, is_misread }
  retried = model_retry(history, arrived, setup) else return (arrived, false)
  (retried, true)
}

fn model_rows(history: [Delivery], setup: Setup) -> List<Text> {
  files = model_in_force(history)
  var rows = newest_rows(files.filter(file => setup[Int(file.name)] == :undeclared))
  declared = Name.all.filter(name => setup[Int(name)] != :undeclared)
  if not declared.is_empty() { rows = rows.map(row => "{row} ") }  // Their last cell is empty.
  for partner in declared {
    rows += newest_rows(files.filter(file => file.name == partner))
      .map(row => "{row} {partner.name}")
  }

  rows
}

fn newest_rows(files: [Delivery]) -> List<Text> {
  var rows = List<Text>()
  for key in "ABCD".bytes {
    Delivery { name, contents, .. } =
      files.last_where(file => file.contents.keys.has(key)) else continue
    line = 2 + contents.keys.find_or_end(key)
    rows.push("{Char(key)} {contents.quantity} {name.name}.csv {line}")
  }

  rows
}

fn is_retry(earlier: [Entry], entry: Entry) -> Bool {
  last = earlier.last_where(past => past.arrival.seen == entry.arrival.seen) else return false
  last.file == entry.file and last.arrival.format != entry.arrival.format
}

fn expect_like_model(steps: [Action]) {
  site = Site("site", has_folders: steps.any(step => step is :declare(_)))
  var setup: Setup = [:undeclared; 3]
  var history = List<Delivery>(), present = Map<Name, Delivery>(), withdrawn = List<Int>()
  var receipts = List<Delivery>(), aside: Delivery? = none
  for at, step in steps {
    var retry_count = 0
    match step {
      :upload(name, contents) => {
        present[name] = Delivery {
          identity: model_resent(history, name, contents) else at,
          upload: at,
          name,
          contents,
          is_misread: setup[Int(name)] == :decimal_comma,
        }

        history.push(present[name])
      }
      :rename(from, to) => {
        moved = present.swap_remove(from) else continue
        (arrived, is_retried) = model_move(history, moved, to, setup)
        present[to] = arrived
        if is_retried { retry_count += 1 }
        history.push(arrived)
      }
      :take_away(name) => aside = some(present.swap_remove(name) else continue)
      :bring_back(to) => {
        // A run has found it gone, so it's a copy unless it has had this name.
        file = aside.take() else continue
        own = history.last_where(past => past.upload == file.upload and past.name == to)
        identity = own?.identity else model_resent(history, to, file.contents) else at
        (arrived, is_retried) = model_move(history, Delivery { ..file, identity }, to, setup)
        present[to] = arrived
        if is_retried { retry_count += 1 }
        history.push(arrived)
      }
      :withdraw(pick) => {
        if receipts.is_empty() { continue }
        withdrawn.push(receipts[Int(pick) % receipts.size].identity)
      }
      :declare(next) => {
        // What's due is decided for the whole run, before any retry has passed.
        setup = next
        before = history
        for waiting in present.values().sorted_by(file => file.upload) {
          present[waiting.name] = model_retry(before, waiting, setup) else continue
          history.push(present[waiting.name])
          retry_count += 1
        }
      }
      else => panic("the model knows only the cases of Step")
    }

    site.perform(step, receipts.size)
    recorded = site.run().ledger.entries
    (earlier, news) = (recorded[..receipts.size], recorded[receipts.size..])
    expect news.count(entry => is_retry(earlier, entry)) == retry_count
    for entry in news { receipts.push(present[name_of(entry.arrival)]) }
    expect site.rows()
      == model_rows(history.filter(past => not withdrawn.has(past.identity)), setup)
  }
}

// Most steps send `longer` or one of its starts under one name, so that parts pile up and nest.
type Resend = Contents where it is :longer | :first | :shorter | :no_rows

test "the table agrees with a simple model after every step" (history: History<Step, 16>)
    with importer {
  expect_like_model(history.steps())
}

test "the table agrees with the model while one file keeps stalling" (
  resent: [Resend; 12],
  others: [Step; 4],
) with importer {
  var steps: List<Action> = [:upload(:a, :longer)]
  for round, other in others {
    for contents in resent[round * 3..round * 3 + 3] { steps.push(:upload(:a, contents)) }
    steps.push(other)
  }

  expect_like_model(steps)
}

test "the table agrees with the model while the formats keep changing" (
  first_files: [Contents; 3],
  rounds: [(Setup, Step); 5],
) with importer {
  var steps: List<Action> = [:declare([:decimal_comma; 3])]
  for at, name in Name.all { steps.push(:upload(name, first_files[at])) }
  for (setup, step) in rounds { steps += [Action.declare(setup), step] }
  expect_like_model(steps)
}

test "the table agrees with the model while files keep leaving and coming back" (
  contents: Contents,
  rounds: [(Name, Step); 4],
) with importer {
  var steps: List<Action> = [:upload(:a, contents)], from = Name.a
  for (to, step) in rounds {
    steps += [Action.take_away(from), :bring_back(to), step]
    from = if step is :rename(moved, next) and moved == to { next } else { to }
  }

  expect_like_model(steps)
}

test "a rejected file that's in two folders is retried in both by the same run" with importer {
  expect_like_model([
    :declare([:decimal_comma; 3]),
    :upload(:a, :first),
    :rename(:a, :b),
    :upload(:a, :first),
    :declare([:plain; 3]),
  ])
}
