// # The form of a record
// These proofs are made again for each record type that a program relies on.

part of ballot

every record of Canonical is Canonical {
  spec fn form(self) -> [u8] { fields.record_bytes(fields_of(self)) }

  fn to_form(self) -> List<u8> {
    _ = skips_nothing<Self>
    var writer = fields.Writer.new()
    for part in Self { writer.add(part.name, self[part].to_form()) }
    writer.finish()
  }

  fn from_form(bytes: [u8]) -> Self? {
    // Without this step, the proof for a record with many fields is far slower.
    prove every record: Self {
      if bytes == record.form() { has_fields_in(record, bytes) }
    } by {
      has_fields_in_own_form(record)
    }

    Self { for part<F> => try read_field<F>(bytes, part.name) } catch _ { none }
  }
}

// Two records have the same bytes if they have the same names and values, in whatever order.
pub proof fn field_order_is_ignored<A: Canonical + record of Canonical, B: Canonical + record of Canonical>(
  a: A,
  b: B,
) {
  claim if is_permutation(fields_of(a), fields_of(b)) { a.form() == b.form() }

  fields.order_is_ignored(fields_of(a), fields_of(b))
}

// Stops the build of a record that skips a field, since unequal records would share their bytes.
const skips_nothing<R: record of Canonical>: Bool = refuse_skipped(R.facts.name, R.facts.skipped)

fn refuse_skipped(record: Str, skipped: [Str]) -> Bool {
  if skipped.first() is some(field) {
    fail type_parts.Refused {
      message: "{record} can't skip {field}: every field has to be encoded.",
    }
  }

  true
}

fn read_field<F: Canonical>(bytes: [u8], name: Str) -> F? {
  claim every value: F {
    if fields.field_in(bytes, name) == value.form() { result is some(found) and found == value }
  }

  F.from_form(try fields.find(bytes, name))
}

spec fn fields_of<R: record of Canonical>(record: R) -> [fields.Field] {
  opaque

  var all: List<fields.Field> = []
  for part in R {
    all = all + [fields.Field { name: part.name.bytes, value: record[part].form() }]
  }

  all
}

spec fn has_fields_in<R: record of Canonical>(record: R, bytes: [u8]) -> Bool {
  var has_all = true
  for part in R {
    has_all = has_all and fields.field_in(bytes, part.name) == record[part].form()
  }

  has_all
}

proof fn has_fields_in_own_form<R: record of Canonical>(record: R) {
  spec bytes = fields.record_bytes(fields_of(record))

  claim if bytes.size < 1 << 64 { has_fields_in(record, bytes) }

  fields.finds_each(fields_of(record))

  // This points the prover to each field in turn.
  for part in R { prove fields_of(record)[part.index].name == part.name }
}
