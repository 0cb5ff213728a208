// Finds the work that each item of a reference list names.
part of library

// Whether work number `at` has this name. The `missing` works are numbered after the entries.
spec fn is_named(entries: [Entry], missing: [Paper], at: Int, name: Name) -> Bool {
  (entries.get(at) is some(version) and has_name(version, name))
    or (missing.get(at - entries.size) is some(work) and work.cited_as == name)
}

// Whether each work has no versions, and an identifier or other text that no entry or other work
// has.
spec fn are_missing(entries: [Entry], missing: [Paper]) -> Bool {
  every at, work in missing {
    work.versions.is_empty()
      and work.cited_as is some(name)
      and name is (:identifier(_) | :other_text(_))
      and (every version in entries { not has_name(version, name) })
      and every earlier in 0..at { missing[earlier].cited_as != name }
  }
}

// Whether the reference stands for this item of this entry's list.
spec fn stands_for(
  entries: [Entry],
  missing: [Paper],
  reference: Reference,
  citing: Int,
  written: Text,
) -> Bool {
  reference.citing == citing
    and is_reference(entries, written)
    and is_named(entries, missing, reference.cited, name_meant(entries, written))
}

spec fn are_real(entries: [Entry], missing: [Paper], references: [Reference]) -> Bool {
  every reference in references {
    entries.get(reference.citing) is some(version) and any written in version.references {
      stands_for(entries, missing, reference, reference.citing, written)
    }
  }
}

spec fn has_all(
  entries: [Entry],
  missing: [Paper],
  references: [Reference],
  citing: Int,
  list: [Text],
) -> Bool {
  every written in list {
    if is_reference(entries, written) {
      any reference in references { stands_for(entries, missing, reference, citing, written) }
    }
  }
}

spec fn is_directory(entries: [Entry], missing: [Paper], by_name: Map<Name, Size>) -> Bool {
  (every name, at in by_name {
    is_named(entries, missing, at, name)
      and (at < entries.size or every version in entries { not has_name(version, name) })
  })
    and (every version in entries {
      every name: Name {
        if has_name(version, name) { by_name.has(name) }
      }
    })
    and every work in missing { work.cited_as is some(name) and by_name.has(name) }
}

fn entries_by_name(entries: [Entry]) -> Map<Name, Size> {
  claim is_directory(entries, [], result)

  var by_name = Map<Name, Size>()
  for at, each in entries {
    invariant every name, holder in by_name {
      holder < entries.size and has_name(entries[holder], name)
    }

    invariant every version in entries[..at] {
      every name: Name {
        if has_name(version, name) { by_name.has(name) }
      }
    }

    for name in names_of(each) { by_name[name] = at }
  }

  by_name
}

// An item that names no entry, by its `position` in the list of the entry `citing`. `work` is the
// position among the missing works of the one that it names, or none if it's ignored.
data Unmatched { citing: Size, position: Size, work: Size? }

// `missing` has the works that are cited but have no entry. The references number those after the
// entries, so that two papers that cite the same one still share a reference.
data Resolved { references: List<Reference>, missing: List<Paper>, unmatched: List<Unmatched> }

fn resolve_references(entries: [Entry]) -> Resolved {
  claim are_missing(entries, result.missing)
    and are_real(entries, result.missing, result.references)
  claim every citing, each in entries {
    has_all(entries, result.missing, result.references, citing, each.references)
  }

  var by_name = entries_by_name(entries)
  var references = List<Reference>(), missing = List<Paper>(), unmatched = List<Unmatched>()
  for citing, each in entries {
    invariant is_directory(entries, missing, by_name) and are_missing(entries, missing)
    invariant are_real(entries, missing, references)
    invariant every at in 0..citing {
      has_all(entries, missing, references, at, entries[at].references)
    }

    for position, written in each.references {
      invariant is_directory(entries, missing, by_name) and are_missing(entries, missing)
      invariant are_real(entries, missing, references)
      invariant every at in 0..citing {
        has_all(entries, missing, references, at, entries[at].references)
      }

      invariant has_all(entries, missing, references, citing, each.references[..position])

      name = name_cited(written, by_name)
      prove name == name_meant(entries, written)
      is_ignored = name is :other_text(_) and not has_letter_and_digit(written)
      prove is_ignored != is_reference(entries, written)
      if is_ignored {
        unmatched.push(Unmatched { citing, position, work: none })
        continue
      }

      next = entries.size + missing.size
      cited = by_name.get(name) else next
      if cited == next {
        by_name[name] = cited
        title = if name is :identifier(id) { id.text() } else { written }
        missing.push(Paper { title, cited_as: name })
      }

      prove is_named(entries, missing, cited, name_meant(entries, written))
      references.push(Reference { citing, cited })
      if cited >= entries.size {
        unmatched.push(Unmatched { citing, position, work: cited - entries.size })
      }
    }
  }

  Resolved { references, missing, unmatched }
}

fn name_cited(written: Text, by_name: Map<Name, Size>) -> Name {
  key = normal_key(written)
  if by_name.has(:key(key)) {
    :key(key)
  } else if identifier.parse(written) is some(id) {
    :identifier(id)
  } else {
    :other_text(key)
  }
}

// That's enough to tell "Tanaka 1975" from a placeholder, or from half of "Smith, 2004".
fn has_letter_and_digit(item: Str) -> Bool {
  item.chars.any(char => unicode.is_letter(char)) and item.chars.any(char => unicode.is_digit(char))
}
