// What the Stet scripts in this folder use in place of `expect`, which only a test can have.

pub fn expect_that(is_true: Bool, what: Str) {
  if not is_true { panic("expected that {what}") }
}
