// An office draws a ballot's order, and two observers check it. One has mistyped a name.

import ballot { Configuration }
import time

// This is a rule of the office's own design, and not the package's `RotationPlan`. It's encoded
// like any other field, so it changes the seed, but the package rotates nothing by it. The office
// does that by hand. README.md shows how to have the package make each precinct's ballot.
type RotationByHand = fixed | by_precinct(step: Int)

data Contest {
  title: Text,
  district: Text,
  draw_date: time.Date,
  candidates: List<Text>,
  rotation: RotationByHand,
  // The numbers of a public lottery that was held after the other fields were published.
  lottery: List<Int>,
}

Contest is Configuration {
  fn candidates(self) -> [Text] { @candidates }
}

fn mayor() -> Contest {
  Contest {
    title: "Mayor",
    district: "Riverside",
    draw_date: time.Date { year: 2027, month: 3, day: 9 },
    candidates: ["Ada Okafor", "Ben Ito", "José Núñez", "Dana Weiss"],
    rotation: :by_precinct(step: 1),
    lottery: [4, 17, 31],
  }
}

fn main() {
  published = ballot.draw(mayor())
  Console.print("{ballot.describe(published.encoding)}\n")
  Console.print("Seed: {published.seed.hex(32)}")
  for place, name in published.order { Console.print("{place + 1}. {name}") }

  // The first observer reads the record from the published bytes, and draws again.
  repeated = ballot.draw(ballot.decode<Contest>(published.encoding))
  Console.print("\nThe first observer gets the same order: {repeated.order == published.order}")

  // The second types the record in.
  var typed = mayor()
  typed.candidates[2] = "Jose Nunez"
  Console.print("The second observer gets another seed, because of this:")
  for difference in ballot.differences(ballot.encode(typed), published.encoding) {
    Console.print("  {difference}")
  }
}
