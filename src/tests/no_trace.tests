// Withdrawing a file leaves exactly the table that would exist had it never arrived.
import io
import ../drop_folder
import ../importer
import ./support/sites { Action, Contents, History, Name, Setup, Site, Traffic, name_of }

// What a story can follow. Any file may be withdrawn or restored, whoever else has its contents.
type Deed = Action where it is not :take_away(_) | :bring_back(_)

// An upload is known by its position among the actions. `file_of` gives the first upload of the
// file that it turned out to be, since rows that are sent again under a name are the same file.
data Story {
  uploads: Map<Int, Contents> = Map(),
  file_of: Map<Int, Int> = Map(),
  withdrawn: Set<Int> = Set(),
}

fn play(site: Site, actions: [Action]) -> Story {
  var story = Story {}, present = Map<Name, Int>(), known = Map<(Name, Contents), Int>()
  var receipts = List<Int>()
  for at, action in actions {
    site.perform(action, receipts.size)
    match action {
      :upload(name, contents) => (story.uploads[at], present[name]) = (contents, at)
      :copy_file(from, to) => if present.get(from) is some(source) {
        contents = story.uploads[source]
        (story.uploads[at], present[to]) = (contents, at)
      }
      :rename(from, to) => {
        moved = present.swap_remove(from)
        if moved is some(upload) { present[to] = upload } else { _ = present.swap_remove(to) }
      }
      :run | :run_strictly => for entry in site.entries()[receipts.size..] {
        name = name_of(entry.arrival)
        upload = present[name]
        contents = story.uploads[upload]
        file = story.file_of.get(upload) else known.get((name, contents)) else upload
        story.file_of[upload] = file
        if contents != :no_rows { known[(name, contents)] = file }
        receipts.push(file)
      }
      :withdraw(pick) => if not receipts.is_empty() {
        _ = story.withdrawn.add(receipts[Int(pick) % receipts.size])
      }
      :restore(pick) => if not receipts.is_empty() {
        _ = story.withdrawn.swap_remove(receipts[Int(pick) % receipts.size])
      }
      :declare(_) => {}
      :take_away(_) | :bring_back(_) => panic("a story follows only the cases of Deed")
    }
  }

  story
}

fn play_without_withdrawn(site: Site, actions: [Action], story: Story) {
  for at, action in actions {
    match action {
      :upload(name, _) | :copy_file(_, name) => if story.uploads.get(at) is some(contents) {
        is_withdrawn = story.withdrawn.has(story.file_of.get(at) else at)
        if is_withdrawn { io.remove(site.path(name)) } else { site.upload(name, contents) }
      }
      :withdraw(_) | :restore(_) => {}
      else => site.perform(action)
    }
  }
}

fn expect_no_trace(actions: [Action]) {
  has_folders = actions.any(action => action is :declare(_))
  (got_them, never_did) = (Site("got_them", has_folders), Site("never_did", has_folders))
  play_without_withdrawn(never_did, actions, play(got_them, actions))
  expect got_them.master() == never_did.master()
}

// The last upload is the whole file again, and a correction may come between its parts.
type Between = Contents where it is not :flawed | :third

// The first file moves to `to`, another may be sent under the name that it left, and there's a run.
data Hop { to: Name, newcomer: Contents?, is_strict: Bool }
type Hops = List<Hop> where it.size <= 4

data FormatHop { setup: Setup, to: Name, newcomer: Contents? }

// `unwanted` is the file that will be withdrawn. It's sent in place of the steps at `unwanted_at`.
test "after a withdrawal, the table is byte for byte that of a site that never got the file" (
  history: History<Traffic, 16>,
  unwanted_at: [u8; 8],
  unwanted_name: Name,
  unwanted: Contents,
) with importer {
  (got_it, never_did) = (Site("got_it"), Site("never_did"))
  for at, action in history.steps() {
    is_unwanted = unwanted_at.any(place => place % 16 == at)
      or (action is :upload(_, contents) and contents == unwanted)
    if is_unwanted {
      got_it.upload(unwanted_name, unwanted)
      io.remove(never_did.path(unwanted_name))
    } else {
      for site in [got_it, never_did] { site.perform(action) }
    }
  }

  for site in [got_it, never_did] { _ = site.run() }
  for entry in got_it.run().ledger.entries {
    if entry.arrival.seen.digest == drop_folder.digest_of(unwanted.text()) {
      got_it.withdraw("{entry.file}")
    }
  }

  expect got_it.master() == never_did.master()
}

test "after any withdrawals, the table is that of a site that got all but those files" (
  history: History<Deed, 20>,
  last_picks: [u8; 2],
) with importer {
  expect_no_trace(
    history.steps() + [Action.run, :withdraw(last_picks[0]), :withdraw(last_picks[1])]
  )
}

test "withdrawing a part, a whole file or what came between them leaves no trace" (
  between: [Between; 3],
  pick: u8,
  is_withdrawn_early: Bool,
) with importer {
  var actions: List<Action> = [:upload(:a, :longer), :run]
  for contents in between { actions += [Action.upload(:a, contents), :run] }
  if is_withdrawn_early { actions.push(:withdraw(pick)) }
  actions += [Action.upload(:a, :longer), :run]
  if is_withdrawn_early { actions.push(:restore(pick)) }
  expect_no_trace(actions + [Action.withdraw(pick / 5)])
}

test "a copy that takes over is corrected and withdrawn as if it had been the only one"
    with importer {
  expect_no_trace([
    :upload(:a, :first),
    :copy_file(:a, :b),
    :upload(:c, :second),
    :run,
    each(Action.rename(:a, :c), :rename(:b, :c), :copy_file(:a, :c)),
    :run,
    :upload(each(Name.all), :third),
    :run,
    :withdraw(each(0, 1)),
    :withdraw(u8(each(0..5))),
  ])
}

test "a withdrawn file can't have won a rejected one a second judgment" with importer {
  site = Site("site")
  site.upload(:a, :flawed)
  _ = site.run(10)
  io.rename(site.path(:a), "aside")
  if each(false, true) {
    site.upload(:a, :third)
    _ = site.run()
    site.withdraw("2")
  }

  io.rename("aside", site.path(:a))
  _ = site.run()
  expect site.rows() == []
}

test "a withdrawal leaves no trace on a file that moves about while the limit changes" (
  hops: Hops,
  corrected: Name?,
) with importer {
  var actions: List<Action> = [:upload(:a, :flawed), :run_strictly], from = Name.a
  for hop in hops {
    actions.push(:rename(from, hop.to))
    if hop.newcomer is some(contents) { actions.push(:upload(from, contents)) }
    actions.push(if hop.is_strict { :run_strictly } else { :run })
    from = hop.to
  }

  if corrected is some(name) { actions += [Action.upload(name, :third), :run] }
  for pick in 1..=hops.size * 2 {
    expect_no_trace(actions + [Action.withdraw(u8(pick))])
    io.remove_tree("got_them")
    io.remove_tree("never_did")
  }
}

test "a withdrawn file can't have won a rejected one a new format" with importer {
  expect_no_trace([
    :declare([:decimal_comma; 3]),
    :upload(:a, :first),
    :run,
    :rename(:a, :b),
    :upload(:a, :third),
    :run,
    :declare([:plain; 3]),
    :rename(:b, :a),
    :run,
    :withdraw(2),
  ])
}

test "a withdrawal leaves no trace on a file that moves about while the formats change" (
  hops: [FormatHop; 4],
) with importer {
  var actions: List<Action> = [:upload(:a, :first)], from = Name.a
  for hop in hops {
    actions += [Action.declare(hop.setup), :rename(from, hop.to)]
    if hop.newcomer is some(contents) { actions.push(:upload(from, contents)) }
    actions.push(:run)
    from = hop.to
  }

  for pick in 0..hops.size * 2 {
    expect_no_trace(actions + [Action.withdraw(u8(pick))])
    io.remove_tree("got_them")
    io.remove_tree("never_did")
  }
}

test "a withdrawn file can't have cost its copy a retry" with importer {
  expect_no_trace([
    :declare([:plain, :decimal_comma, :plain]),
    :upload(:a, :first),
    :copy_file(:a, :b),
    :run,
    :declare([:plain; 3]),
    :run,
    :withdraw(0),
  ])
}

test "withdrawals and restores leave no trace on the retries" (
  first_files: [Contents; 3],
  rounds: [(Setup, Deed); 5],
  last_pick: u8,
) with importer {
  var actions = Name.all.map(name => Action.upload(name, first_files[Int(name)]))
  for (setup, action) in rounds { actions += [Action.declare(setup), action, :run] }
  expect_no_trace(actions + [Action.withdraw(last_pick)])
}
