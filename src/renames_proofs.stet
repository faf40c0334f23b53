// Proves that a rename changes nothing that depends on a file.
part of renames

// Says that the mills differ in nothing but the corrected name of one stored file.
spec fn is_renaming(before: State, after: State, key: (Text, Text)) -> Bool {
  identical(after, State { ..before, reports: after.reports })
    and after.reports.differs_only_at(before.reports, key)
    and before.reports.row(key) is some(was)
    and after.reports.row(key) is some(now)
    and identical(now, Report { ..was, corrected_name: now.corrected_name })
}

pub proof fn renaming_does_no_harm(before: State, after: State, key: (Text, Text), id: Text) {
  require is_renaming(before, after, key)

  // The same people get the same files through each piece, on the same steel.
  claim every user_id: Text {
    access.is_staff_or_owner(after, user_id, id) == access.is_staff_or_owner(before, user_id, id)
  }

  claim every file_id: Text {
    file_of(after, id, file_id)?.sample == file_of(before, id, file_id)?.sample
  }

  // The same pieces are held, and the same steel is untested.
  claim holds.is_held(after, id) == holds.is_held(before, id)
  claim every kind: Text, steel: Ratio {
    evidence.is_covered(after, id, kind, steel) == evidence.is_covered(before, id, kind, steel)
  }

  prove every sample: Sample {
    evidence.applies(after, sample, id) == evidence.applies(before, sample, id)
  }
}
