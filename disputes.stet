// # Reading an encoding, and tracing a dispute

part of ballot

// Some bytes aren't the encoding of any configuration. `path` says where they go wrong.
pub type Malformed = readable.Malformed

// A place where two encodings disagree, with what each has there, or none if it has no such line.
pub data Difference { path: Text, ours: Text?, theirs: Text? }

Difference is Shown {
  fn text(self) -> Text {
    values = "we have {@ours else "no such value"}, and they have {@theirs else "no such value"}"
    if @path.is_empty() { values } else { "{@path}: {values}" }
  }
}

// Returns an encoding as lines such as `candidates[0].name = "Ada"`. It needs no type, so an
// observer can read bytes that don't decode as the record that they expected.
pub fn describe(encoding: [u8]) -> Text fails Malformed {
  claim succeeds == readable.is_encoding(encoding)
  claim if succeeds { printed.is_description(result, encoding) }

  found = readable.values(encoding)
  lines =
    found.map(line => if line.path.is_empty() { line.text } else { "{line.path} = {line.text}" })
  proof printed.describes(found, lines, encoding)
  lines.join("\n")
}

// Returns each line of `describe` on which two encodings disagree. Those that only `theirs` has
// come last.
pub fn differences(ours: [u8], theirs: [u8]) -> List<Difference> fails Malformed {
  claim succeeds == (readable.is_encoding(ours) and readable.is_encoding(theirs))

  // Whatever changed the bytes is seen.
  claim if succeeds { result.is_empty() == (ours == theirs) }

  // It's traced to just the paths whose lines disagree, with what each side has there.
  claim if succeeds {
    every difference in result { is_between(difference, ours, theirs) }
  }

  claim if succeeds {
    every path: Text {
      text_at(ours, path) == text_at(theirs, path) or result.any(found => found.path == path)
    }
  }

  our_values = readable.by_path(ours)
  their_values = readable.by_path(theirs)
  found = compare(our_values, their_values)
  proof if found.is_empty() {
    readable.tables_differ(our_values, ours, their_values, theirs)
  }

  prove if not found.is_empty() { is_between(found[0], ours, theirs) }
  found
}

fn compare(ours: Map<Text, Text>, theirs: Map<Text, Text>) -> List<Difference> {
  claim every difference in result { is_in_tables(difference, ours, theirs) }
  claim every path: Text {
    ours.get(path) == theirs.get(path) or result.any(found => found.path == path)
  }

  var found = List<Difference>()
  for path, value in ours {
    invariant every done, _ in ours {
      _rest.has(done) or ours.get(done) == theirs.get(done) or found.any(each => each.path == done)
    }

    their_value = theirs.get(path)
    if their_value != value {
      found.push(Difference { path, ours: value, theirs: their_value })
    }
  }

  for path, value in theirs {
    invariant every done: Text {
      (_rest.has(done) and not ours.has(done))
        or ours.get(done) == theirs.get(done)
        or found.any(each => each.path == done)
    }

    if not ours.has(path) { found.push(Difference { path, ours: none, theirs: value }) }
  }

  found
}

spec fn is_in_tables(
  difference: Difference,
  ours: Map<Text, Text>,
  theirs: Map<Text, Text>,
) -> Bool {
  difference.ours == ours.get(difference.path)
    and difference.theirs == theirs.get(difference.path)
    and difference.ours != difference.theirs
}

spec fn is_between(difference: Difference, ours: [u8], theirs: [u8]) -> Bool {
  difference.ours == text_at(ours, difference.path)
    and difference.theirs == text_at(theirs, difference.path)
    and difference.ours != difference.theirs
}
