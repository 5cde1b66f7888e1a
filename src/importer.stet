// One run: look at the drop folder, wait, and import what hasn't changed meanwhile.
import error
import io
import tasks
import ./arrivals { Arrival, Percent, Sighting, Terms, assess }
import ./drop_folder { SizeLimit, Skipped, Survey }
import ./formats { Format }
import ./ledger { Ledger }
import ./orders
import ./partners
import ./starts { is_start_of }
import ./store { Store, Update }

pub data Policy { settle: Duration, max_bad_percent: Percent, max_bytes: SizeLimit }

pub data Run { update: Update, skipped: List<Skipped> }

// What every step of a run works with.
type Importer { folder: io.Folder, store: Store, policy: Policy }

// What a run finds before it waits.
data Findings {
  survey: Survey,
  entry_count: Size,                     // how many entries the ledger had before the survey
  in_folder: List<Sighting>,             // every file that was seen, even if it wasn't read
  changed: List<Sighting>,               // the files that the ledger didn't have as they are
  known_oversized: Map<Text, Sighting>,  // by name, the files that a higher size limit let in
  has_work: Bool,                        // whether any file has changed, or is due for a retry
}

// A retry goes by the run's own terms. Any other arrival is news, and keeps any terms that it had.
spec fn is_judged_right(ledger: Ledger, arrival: Arrival, own: Terms) -> Bool {
  if ledger.is_due(arrival.seen, own.format) { return arrival.terms() == own }
  not ledger.is_recorded(arrival.seen)
    and arrival.terms() == (ledger.terms().get(arrival.seen) else own)
}

// Its file was unchanged, and its counts and starts come from the contents that were kept.
spec fn was_read_and_kept(arrival: Arrival) -> Bool {
  any drop_folder.read_settled(_, seen, _) returned contents {
    seen == arrival.seen
      and arrival.quality == assess(contents, arrival.format)
      and arrival.is_bare_in_some_format == orders.is_bare_in_some_format(contents)
      and (every digest in arrival.starts { is_start_of(digest, contents) })
      and any Store.keep_contents(_, kept) returned _ { kept == contents }
  }
}

pub fn run(drop_path: Path, store_path: Path, policy: Policy) -> Run {
  // A file is read only if it was seen before a full wait.
  claim before wait(_) { drop_folder.survey returned _ }
  claim drop_folder.survey.calls.size <= 1
  claim before drop_folder.read_settled(_, seen, _) {
    wait(duration: policy.settle) returned _
      and any drop_folder.survey returned found { found.files.has(seen) }
  }

  // Whatever partners leave, nothing over the size limit is read into memory or kept.
  claim before io.File.read_all(_, max_bytes) { max_bytes <= policy.max_bytes }
  claim before Store.keep_contents(_, kept) { kept.size <= policy.max_bytes }

  // A file is recorded only if it had settled, and was judged by the right terms.
  claim before Ledger.record(ledger, recorded) {
    every arrival in recorded {
      (last Store.read_partners returned declared and is_judged_right(ledger, arrival, Terms {
        max_bad_percent: policy.max_bad_percent,
        format: partners.format_for(declared, arrival.seen.name),
      })) and was_read_and_kept(arrival)
    }
  }

  importer = Importer.open(drop_path, store_path, policy)
  findings = importer.look()

  // Files are watched, and not judged by their age, since their times come from others' clocks.
  if findings.has_work { wait(policy.settle) }

  var skipped = List<Skipped>()
  update = importer.store.update((edit current) => {
    skipped = importer.update_ledger(edit current, findings)
  })

  Run { update, skipped }
}

fn Importer.open(drop_path: Path, store_path: Path, policy: Policy) -> Importer {
  claim if succeeds { result.policy == policy }

  if io.is_within(store_path, drop_path) or io.is_within(drop_path, store_path) {
    fail error.other("the drop folder and the store can't be inside one another")
  }

  folder = io.Folder.open_to_read(drop_path)
  Importer { folder, store: Store.create(store_path), policy }
}

// Compares the drop folder with the ledger. It takes no lock, and changes nothing.
fn Importer.look(self) -> Findings {
  declared = @store.read_partners()

  // The ledger is read first, since the survey says nothing of files that are recorded after it.
  earlier = @store.read_ledger()
  survey = drop_folder.survey(@folder, @policy.max_bytes)
  in_folder = survey.files + @recognize_unread(survey.skipped, earlier)
  known_oversized = @find_known_oversized(survey.skipped, earlier)
  changed = earlier.unrecorded(survey.files)
  retries = earlier.retries(declared)
  has_work = not changed.is_empty() or survey.files.any(seen => retries.has(seen))
  Findings {
    survey,
    entry_count: earlier.entries.size,
    in_folder,
    changed,
    known_oversized,
    has_work,
  }
}

// Returns the skipped files that have the stamp and the size of one in the ledger.
fn Importer.recognize_unread(self, skipped: [Skipped], ledger: Ledger) -> List<Sighting> {
  by_stamp = skipped.group_by(file => file.glimpse?.stamp)
  var recognized = List<Sighting>()
  for entry in ledger.entries {
    seen = entry.arrival.seen
    for file in by_stamp.get(some(seen.stamp)) else continue {
      if @store.contents_size(seen.digest) == file.glimpse?.size {
        recognized.push(Sighting { ..seen, name: file.name })
      }
    }
  }

  recognized
}

// Returns the files over the size limit that are just as they were when they were picked up.
fn Importer.find_known_oversized(self, skipped: [Skipped], ledger: Ledger) -> Map<Text, Sighting> {
  oversized = skipped.filter(file => file.reason is :oversized).map(file => file.name)
  var known = Map<Text, Sighting>()
  for seen in ledger.recorded_under(Set.of(oversized)) {
    size = @store.contents_size(seen.digest) else continue
    if drop_folder.is_unchanged(@folder, seen, size) { known[seen.name] = seen }
  }

  known
}

// The steps that come after the wait, under the store's lock. Returns the skipped files to report.
fn Importer.update_ledger(self, edit current: Ledger, findings: Findings) -> List<Skipped> {
  // The partners are read again, or a run that waited could undo a later run's change.
  declared = @store.read_partners()
  current.set_partners(declared.keys())
  @follow_files(edit current, findings)

  retries = current.retries(declared)
  var skipped = findings.skipped_to_report(retries)

  // Without work there was no wait, so no file is known to have settled.
  if findings.has_work {
    files = findings.files_to_pick_up(current, retries)
    skipped += @pick_up(edit current, files, declared, retries)
  }

  skipped
}

// Marks the files that have left the drop folder, and those that have been put back.
fn Importer.follow_files(self, edit current: Ledger, findings: Findings) {
  current.mark_gone(findings.in_folder, findings.entry_count)

  // A file that seems to be put back is looked for again, as a later run may have found it gone.
  unfollowed = current.unfollowed(findings.in_folder)
  current.mark_back(Set.of(unfollowed.filter(seen => drop_folder.is_still_there(@folder, seen))))
}

// A file over the size limit is reported only if it would otherwise be picked up.
fn Findings.skipped_to_report(self, retries: Set<Sighting>) -> List<Skipped> {
  @survey.skipped.filter(file => {
    seen = @known_oversized.get(file.name) else return true
    retries.has(seen)
  })
}

// Returns the changed files and the retries, in the order that they arrive in.
fn Findings.files_to_pick_up(self, current: Ledger, retries: Set<Sighting>) -> List<Sighting> {
  claim every seen in result {
    @survey.files.has(seen) and (retries.has(seen) or not current.is_recorded(seen))
  }

  // Another run may have recorded some of them during the wait.
  still_changed = Set.of(current.unrecorded(@changed))
  @survey.files.filter(seen => still_changed.has(seen) or retries.has(seen))
}

// Records those of `files` that have settled, and returns the others.
fn Importer.pick_up(
  self,
  edit current: Ledger,
  files: [Sighting],
  declared: Map<Text, Format>,
  retries: Set<Sighting>,
) -> List<Skipped> {
  proved require every seen in files {
    retries.has(seen) == current.is_due(seen, partners.format_for(declared, seen.name))
      and (retries.has(seen) or not current.is_recorded(seen))
  }

  earlier_terms = current.terms()
  possible_parts = starts.possible_parts(current, files)
  var settled = List<Arrival>(), skipped = List<Skipped>()
  for seen in files {
    invariant every arrival in settled { was_read_and_kept(arrival) }
    invariant every arrival in settled {
      is_judged_right(current, arrival, Terms {
        max_bad_percent: @policy.max_bad_percent,
        format: partners.format_for(declared, arrival.seen.name),
      })
    }

    // A file that's put back just as it was may be noticed only because another had its name in
    // between. Unless it's due for a retry anyway, it keeps its limit and format, or withdrawing
    // that other file would leave a trace.
    kept_terms = if retries.has(seen) { none } else { earlier_terms.get(seen) }
    terms = kept_terms else Terms {
      max_bad_percent: @policy.max_bad_percent,
      format: partners.format_for(declared, seen.name),
    }

    possible_starts = possible_parts.get(seen.name)?.keys() else []
    arrival = @read_arrival(seen, terms, possible_starts) catch Skipped(file) {
      skipped.push(file)
      continue
    }

    settled.push(arrival)
  }

  current.record(settled)
  skipped
}

// Keeps a file's contents, and judges them. It fails with Skipped if the file hasn't settled.
fn Importer.read_arrival(self, seen: Sighting, terms: Terms, possible_starts: [Text]) -> Arrival {
  contents = drop_folder.read_settled(@folder, seen, @policy.max_bytes)
  @store.keep_contents(contents)
  Arrival {
    seen,
    received: Clock.now(),
    quality: assess(contents, terms.format),
    max_bad_percent: terms.max_bad_percent,
    format: terms.format,
    is_bare_in_some_format: orders.is_bare_in_some_format(contents),
    starts: @store.find_starts(contents, possible_starts),
  }
}

fn wait(duration: Duration) {
  if tasks.sleep(duration) is not :woke {
    fail error.other("the wait for uploads to settle was interrupted")
  }
}
