// Lemmas for the promise that a stall leaves no trace.
part of rules

// The versions that a name has gained between two histories.
spec fn gained(before: [Entry], now: [Entry], name: Text) -> [Version] {
  all = versions(now, name)
  all[min(versions(before, name).size, all.size)..]
}

// Whether all that has happened since `before` is that parts of `whole` have displaced it.
spec fn is_stalled(before: [Entry], now: [Entry], whole: Entry) -> Bool {
  (name, own) = (name_of(whole), digest_of(whole))
  added = gained(before, now, name)
  versions(now, name) == versions(before, name) + added
    and (every at, version in added {
      whole.arrival.starts.has(version.digest)
        and original(before, version.digest) is none
        and if at == 0 { version.predecessor == own } else { is_new(before, version.predecessor) }
    })
    and (if added.size == 0 {
      stands_for(now, name) == own
    } else {
      is_new(before, stands_for(now, name))
    })
    and imported(before).is_prefix_of(imported(now))
    and (every entry in imported(now)[imported(before).size..] {
      any version in added { version.digest == digest_of(entry) }
    })
    and (every digest: Text {
      original(before, digest) is none
        or (original(now, digest) is not none
          and is_undone(now, digest) == is_undone(before, digest)
          and (digest == own or corrections(now, digest) == corrections(before, digest)))
    })
    and (added.size == 0) == (corrections(now, own).size == 0)
    and every correction in corrections(now, own) { correction.name == name }
}

spec fn is_new(before: [Entry], contents: Text?) -> Bool {
  digest = contents else return true
  original(before, digest) is none
}

proof fn while_stalled(before: [Entry], stalls: [Entry], whole: Entry) {
  require stands_for(before, name_of(whole)) == digest_of(whole)
  require is_unchallenged(before, digest_of(whole))
  require are_stalls_of(before, stalls, whole)
  claim is_stalled(before, before + stalls, whole)

  if stalls.last() is some(last) {
    while_stalled(before, without_last(stalls), whole)
    one_more_stall(before, before + without_last(stalls), last, whole)
  }
}

proof fn one_more_stall(before: [Entry], now: [Entry], stall: Entry, whole: Entry) {
  require original(before, digest_of(whole)) is not none, is_stalled(before, now, whole)
  require is_unchallenged(before, digest_of(whole))
  require name_of(stall) == name_of(whole), original(now, digest_of(stall)) is none
  require whole.arrival.starts.has(digest_of(stall)) or not stall.arrival.is_acceptable()
  claim is_stalled(before, now + [stall], whole)

  prove parts(now, stall).size == 0
}

proof fn once_finished(before: [Entry], now: [Entry], whole: Entry) {
  require original(before, digest_of(whole)) is not none, is_stalled(before, now, whole)
  require is_unchallenged(before, digest_of(whole))
  claim files_in_force(now + [whole]) == files_in_force(before)

  spec name = name_of(whole)
  spec own = digest_of(whole)
  spec after = now + [whole]
  spec added = gained(before, now, name)
  spec extra = imported(now)[imported(before).size..]
  prove identical(without_last(after), now) and after.last() == whole
  prove identical(imported(after), imported(now))
  prove identical(imported(now), imported(before) + extra)
  if added.size > 0 {
    prove versions(now, name)[versions(before, name).size].predecessor == own
  }

  prove identical(parts(now, whole), added)
  filter_none(corrections(now, own), correction => correction.name != name)
  prove is_unchallenged(after, own)
  prove every entry in imported(before) {
    is_unchallenged(after, digest_of(entry)) == is_unchallenged(before, digest_of(entry))
  }

  filter_none(extra, entry => is_unchallenged(after, digest_of(entry)))
  filter_same(
    imported(before),
    entry => is_unchallenged(after, digest_of(entry)),
    entry => is_unchallenged(before, digest_of(entry)),
  )
}
