// # The form of a variant or an optional
// A case is its name, followed by a record of its values.

part of ballot

every variant of Canonical is Canonical {
  spec fn is_lawful() -> Bool { true }

  spec fn form(self) -> [u8] {
    case_bytes(case_name(self), fields.record_bytes(values_of(self)))
  }

  fn to_form(self) -> List<u8> {
    claim is_written(result, self)

    match self {
      for case(values) => {
        var writer = fields.Writer.new()
        for part in case {
          write_field(edit writer, part.name, part.index, values[part])
        }

        frames.pack(kinds.case, [copy case.name.bytes, writer.finish()])
      }
    }
  }

  fn from_form(bytes: [u8]) -> Self? {
    claim is_read(result, bytes)

    [name, values] = (try frames.unpack(kinds.case, bytes))[..] else return none
    prove every variant: Self {
      if bytes == variant.form() {
        name == case_name(variant) and has_values_in(variant, values)
      }
    } by {
      has_values_in_own_form(variant)
    }

    for case in Self {
      if name == case.name.bytes {
        return case { for part<F> => try read_field<F>(values, part.name, part.index) }
      }
    }

    none
  }
}

spec fn case_bytes(name: [u8], values: [u8]) -> [u8] { frames.packed(kinds.case, [name, values]) }

spec fn case_name<V: variant of Canonical>(variant: V) -> [u8] {
  match variant {
    for case(_) => case.name.bytes
  }
}

spec fn values_of<V: variant of Canonical>(variant: V) -> [fields.Field] {
  match variant {
    for case(values) => {
      var all: List<fields.Field> = []
      for part in case { all = all + [field_of(part.name, part.index, values[part])] }

      all
    }
  }
}

spec fn has_values_in<V: variant of Canonical>(variant: V, bytes: [u8]) -> Bool {
  match variant {
    for case(values) => {
      var has_all = true
      for part in case {
        has_all =
          has_all and fields.field_in(bytes, label_of(part.name, part.index)) == values[part].form()
      }

      has_all
    }
  }
}

proof fn has_values_in_own_form<V: variant of Canonical>(variant: V) {
  spec values = fields.record_bytes(values_of(variant))
  spec bytes = case_bytes(case_name(variant), values)

  claim if bytes.size < 1 << 64 {
    frames.unpacked(kinds.case, bytes) == [case_name(variant), values]
      and has_values_in(variant, values)
  }

  fields.finds_each(values_of(variant))
}
