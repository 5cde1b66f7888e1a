// One run: look at the drop folder, wait, and import what hasn't changed meanwhile.
import error
import io
import tasks
import ./arrivals { Arrival, Percent, Sighting, Terms, assess }
import ./drop_folder { SizeLimit, Skipped, Survey }
import ./ledger { Ledger }
import ./orders
import ./partners
import ./store { Store, Update, is_start_of }

pub data Policy { settle: Duration, max_bad_percent: Percent, max_bytes: SizeLimit }

pub data Run { update: Update, skipped: List<Skipped> }

// A retry goes by the run's own terms. Any other arrival is news, and keeps any terms that it had.
spec fn is_judged_right(ledger: Ledger, arrival: Arrival, own: Terms) -> Bool {
  if ledger.is_due(arrival.seen, own.format) { return arrival.terms() == own }
  not ledger.is_recorded(arrival.seen)
    and arrival.terms() == (ledger.terms().get(arrival.seen) else own)
}

pub fn run(drop_path: Path, store_path: Path, policy: Policy) -> Run {
  // A file is read only if it was seen before a full wait.
  claim before wait(_) { drop_folder.survey returned _ }
  claim drop_folder.survey.calls.size <= 1
  claim before drop_folder.read_settled(_, seen, _) {
    wait(duration: policy.settle) returned _
      and any drop_folder.survey returned found { found.files.has(seen) }
  }

  // Whatever partners leave, nothing over the size limit is read into memory or kept.
  claim before io.File.read_all(_, max_bytes) { max_bytes <= policy.max_bytes }
  claim before Store.keep_contents(_, kept) { kept.size <= policy.max_bytes }

  // It's recorded only if it was unchanged and its contents were kept, with their own counts and
  // starts.
  claim before Ledger.record(ledger, recorded) {
    every arrival in recorded {
      (last Store.read_partners returned declared and is_judged_right(ledger, arrival, Terms {
        max_bad_percent: policy.max_bad_percent,
        format: partners.format_for(declared, arrival.seen.name),
      }))
        and any drop_folder.read_settled(_, seen, _) returned contents {
          seen == arrival.seen
            and arrival.quality == assess(contents, arrival.format)
            and arrival.is_bare_header == orders.is_bare_header(contents)
            and (every digest in arrival.starts { is_start_of(digest, contents) })
            and any Store.keep_contents(_, kept) returned _ { kept == contents }
        }
    }
  }

  if io.is_within(store_path, drop_path) or io.is_within(drop_path, store_path) {
    fail error.other("the drop folder and the store can't be inside one another")
  }

  folder = io.Folder.open_to_read(drop_path)
  target = Store.create(store_path)
  declared_at_first = target.read_partners()

  // The ledger is read first, since the survey says nothing of files that are recorded after it.
  earlier = target.read_ledger()
  survey = drop_folder.survey(folder, policy.max_bytes)
  present = find_present(survey, target, earlier)
  candidates = earlier.unrecorded(survey.files)
  picked_up = find_picked_up(survey.skipped, folder, target, earlier)
  var skipped = survey.skipped

  // Files are watched, and not judged by their age, since their times come from others' clocks.
  due_at_first = earlier.retries(declared_at_first)
  has_work = not candidates.is_empty() or survey.files.any(seen => due_at_first.has(seen))
  if has_work { wait(policy.settle) }

  update = target.update((edit current) => {
    // They're read again under the lock, or a run that waited could undo a later run's change.
    declared = target.read_partners()
    current.set_partners(declared.keys())
    retries = current.retries(declared)

    // A file that seems to be put back is looked for again, as a later run may have found it gone.
    current.mark_gone(present, earlier.entries.size)
    current.mark_back(
      Set.of(current.unfollowed(present).filter(seen => drop_folder.is_still_there(folder, seen)))
    )

    // A file over the size limit is reported only if it would otherwise be picked up.
    skipped.retain(file => {
      seen = picked_up.get(file.name) else return true
      retries.has(seen)
    })

    if not has_work { return }  // There was no wait, so no file is known to have settled.

    var settled = List<Arrival>()

    // A file that's put back just as it was may be noticed only because another had its name in
    // between. Unless it's due for a retry anyway, it keeps its limit and format, or withdrawing
    // that other file would leave a trace.
    earlier_terms = current.terms()

    // Another run may have recorded some of them during the wait.
    unrecorded = Set.of(current.unrecorded(candidates))
    news = survey.files.filter(seen => unrecorded.has(seen) or retries.has(seen))
    possible_parts = current.possible_parts(news)
    for seen in news {
      contents = drop_folder.read_settled(folder, seen, policy.max_bytes) catch Skipped(file) {
        skipped.push(file)
        continue
      }

      kept_terms = if retries.has(seen) { none } else { earlier_terms.get(seen) }
      terms = kept_terms else Terms {
        max_bad_percent: policy.max_bad_percent,
        format: partners.format_for(declared, seen.name),
      }

      target.keep_contents(contents)
      settled.push(Arrival {
        seen,
        received: Clock.now(),
        quality: assess(contents, terms.format),
        max_bad_percent: terms.max_bad_percent,
        format: terms.format,
        is_bare_header: orders.is_bare_header(contents),
        starts: target.find_starts(contents, possible_parts.get(seen.name)?.keys() else []),
      })
    }

    current.record(settled)
  })

  Run { update, skipped }
}

// Returns what a survey saw. A file that it didn't read is known by its stamp and size.
fn find_present(survey: Survey, target: Store, ledger: Ledger) -> List<Sighting> {
  unread = survey.skipped.group_by(file => file.glimpse?.stamp)
  var present = copy survey.files
  for entry in ledger.entries {
    seen = entry.arrival.seen
    for file in unread.get(some(seen.stamp)) else continue {
      if target.contents_size(seen.digest) == file.glimpse?.size {
        present.push(Sighting { ..seen, name: file.name })
      }
    }
  }

  present
}

// Returns, by name, the unchanged files that were picked up under a higher size limit.
fn find_picked_up(
  skipped: [Skipped],
  folder: io.Folder,
  target: Store,
  ledger: Ledger,
) -> Map<Text, Sighting> {
  oversized = skipped.filter(file => file.reason is :oversized).map(file => file.name)
  var picked_up = Map<Text, Sighting>()
  for seen in ledger.recorded_under(Set.of(oversized)) {
    size = target.contents_size(seen.digest) else continue
    if drop_folder.is_unchanged(folder, seen, size) { picked_up[seen.name] = seen }
  }

  picked_up
}

fn wait(duration: Duration) {
  if tasks.sleep(duration) is not :woke {
    fail error.other("the wait for uploads to settle was interrupted")
  }
}
