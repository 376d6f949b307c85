// Stands in for a panic that can't happen. A call only passes `stet prove` if nothing can reach it.
pub fn impossible(because: Str) -> never {
  proved require false

  panic("impossible, since {because}")
}
