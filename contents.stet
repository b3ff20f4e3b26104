// # What an encoding holds
// A run of bytes may look like a value without being one, as in a text or a field's name. So a
// value is looked for by following the frames from the top.

import ./reading/outline { children_of }

// Whether `wanted` is this whole value, or one at any depth inside it, as `describe` divides it up.
pub spec fn holds(value: [u8], wanted: [u8]) -> Bool {
  decreases value.size

  // Every child is smaller, so its size is only tested to show that the recursion ends.
  value == wanted or any child in children_of(value) {
    child.bytes.size < value.size and holds(child.bytes, wanted)
  }
}
