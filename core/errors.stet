// Why a call failed.

pub table Error  | message: Str {
  power_cut      | "the disk has lost power"
  not_formatted  | "the disk has no file system on it"
  disk_too_small | "the disk is too small for a file system with that many inodes"
  disk_full      | "there aren't enough free blocks"
  out_of_inodes  | "there are no free inodes"
}

pub Error is Shown {
  fn text(self) -> Text { @message }
}
