// # The form of a record, a tuple or a wrapper
// These proofs are made again for each record type that a program relies on.

part of ballot

every record of Canonical is Canonical {
  spec fn is_lawful() -> Bool { true }
  spec fn form(self) -> [u8] { fields.record_bytes(fields_of(self)) }

  fn to_form(self) -> List<u8> {
    claim is_written(result, self)

    _ = skips_nothing<Self>
    _ = is_compared_by_fields<Self>
    var writer = fields.Writer.new()
    for part in Self {
      write_field(edit writer, part.name, part.index, self[part])

      // This step keeps the proof quick for a record with many fields.
      prove writer.fields == fields_of(self)[..part.index + 1]
    }

    writer.finish()
  }

  fn from_form(bytes: [u8]) -> Self? {
    claim is_read(result, bytes)

    // Without this step, the proof for a record with many fields is far slower.
    prove every record: Self {
      if bytes == record.form() { has_fields_in(record, bytes) }
    } by {
      has_fields_in_own_form(record)
    }

    Self { for part<F> => try read_field<F>(bytes, part.name, part.index) } catch _ { none }
  }
}

// A refined or distinct type, a Box or a Frozen is written as the value in it.
every wrapper of Canonical is Canonical {
  spec fn is_lawful() -> Bool { true }

  spec fn form(self) -> [u8] {
    var inner: List<u8> = []
    for part in Self { inner = self[part].form() }
    inner
  }

  fn to_form(self) -> List<u8> {
    claim is_written(result, self)

    var inner = List<u8>()
    for part in Self { inner = self[part].to_form() }
    inner
  }

  fn from_form(bytes: [u8]) -> Self? {
    claim is_read(result, bytes)

    Self { for part<F> => try F.from_form(bytes) } catch _ { none }
  }
}

// Two records have the same bytes if they have the same names and values, in whatever order.
pub proof fn field_order_is_ignored<A: Canonical + record of Canonical, B: Canonical + record of Canonical>(
  a: A,
  b: B,
) {
  claim if is_permutation(fields_of(a), fields_of(b)) { a.form() == b.form() }

  fields.order_is_ignored(fields_of(a), fields_of(b))
}

// Stops the build of a record that skips a field, since unequal records would share their bytes.
const skips_nothing<R: record of Canonical>: Bool = refuse_skipped(R.facts.name, R.facts.skipped)

fn refuse_skipped(record: Str, skipped: [Str]) -> Bool {
  if skipped.first() is some(field) {
    fail type_parts.Refused {
      message: "{record} can't skip {field}: every field has to be encoded.",
    }
  }

  true
}

// Stops the build of a record that has its own test for `==`. The encoding goes by its fields, so
// equal records could have different bytes. A line for Equal that gives no `equals` doesn't count.
const is_compared_by_fields<R: record of Canonical>: Bool =
  refuse_own_equals(R.facts.name, R.facts.has_line<Equal>())

fn refuse_own_equals(record: Str, has_own_equals: Bool) -> Bool {
  if has_own_equals {
    fail type_parts.Refused {
      message: "{record} can't have its own `equals`: equal values could draw different orders. Store one spelling of each value instead.",
    }
  }

  true
}

// A value that has no name, as in a tuple, goes by its position.
spec fn label_of(name: [u8], index: Int) -> [u8] {
  if name.size == 0 { signed_decimal(index) } else { name }
}

fn label(name: Str, index: Int) -> Text {
  claim result.bytes == label_of(name, index)

  if name.is_empty() { "{index}" } else { name }
}

fn write_field<F: Canonical>(edit writer: fields.Writer, name: Str, index: Int, value: F) {
  claim writer.fields == old writer.fields + [field_of(name, index, value)]
  claim every other: F {
    if value == other {
      writer.fields == old writer.fields + [field_of(name, index, other)]
    }
  }

  writer.add(label(name, index), value.to_form())
}

fn read_field<F: Canonical>(bytes: [u8], name: Str, index: Int) -> F? {
  claim every value: F {
    if stores_field(bytes, field_of(name, index, value)) {
      result is some(found) and found == value
    }
  }

  F.from_form(try fields.find(bytes, label(name, index)))
}

spec fn field_of<F: Canonical>(name: [u8], index: Int, value: F) -> fields.Field {
  opaque

  claim result.name == label_of(name, index)

  fields.Field { name: label_of(name, index), value: value.form() }
}

spec fn stores_field(bytes: [u8], field: fields.Field) -> Bool {
  opaque

  fields.field_in(bytes, field.name) == field.value
}

spec fn fields_of<R: record of Canonical>(record: R) -> [fields.Field] {
  opaque

  claim result.size == R.facts.size

  var all: List<fields.Field> = []
  for part in R { all = all + [field_of(part.name, part.index, record[part])] }
  all
}

spec fn has_fields_in<R: record of Canonical>(record: R, bytes: [u8]) -> Bool {
  var has_all = true
  for part in R {
    has_all = has_all and stores_field(bytes, field_of(part.name, part.index, record[part]))
  }

  has_all
}

proof fn has_fields_in_own_form<R: record of Canonical>(record: R) {
  spec bytes = fields.record_bytes(fields_of(record))

  claim if bytes.size < 1 << 64 { has_fields_in(record, bytes) }

  // Our samples can do without this step, but a record of 40 fields can't.
  has_distinct_names(record)
  fields.finds_each(fields_of(record))

  // This points the prover to each field in turn.
  for part in R {
    prove fields_of(record)[part.index] == field_of(part.name, part.index, record[part])
  }
}

proof fn has_distinct_names<R: record of Canonical>(record: R) {
  claim fields.have_distinct_names(fields_of(record))

  // Taking one field at a time keeps the proof quick for a record with many.
  for part in R {
    prove fields_of(record)[part.index].name == label_of(part.name, part.index)
    prove every i in 0..part.index { fields_of(record)[i].name != label_of(part.name, part.index) }
  }
}
