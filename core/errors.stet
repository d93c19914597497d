// Why a call failed.

pub table Error | message: Str {
  power_cut     | "the disk has lost power"
}

pub Error is Shown {
  fn text(self) -> Text { @message }
}
