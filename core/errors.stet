// Why a call failed.

pub table Error   | message: Str {
  power_cut       | "the disk has lost power"
  not_formatted   | "the disk has no file system on it"
  disk_too_small  | "the disk is too small for a file system with that many inodes"
  disk_full       | "there aren't enough free blocks"
  out_of_inodes   | "there are no free inodes"
  not_found       | "there's no such file or directory"
  already_exists  | "that name is taken"
  not_a_directory | "that's a file, and not a directory"
  is_a_directory  | "that's a directory, and not a file"
  bad_name        | "a name can't be . or .."
  name_too_long   | "a name is too long for this disk's block size"
  not_empty       | "the directory isn't empty"
  is_root         | "the root directory can't be deleted, moved or replaced"
  into_itself     | "a directory can't be moved into itself"
}

pub Error is Shown {
  fn text(self) -> Text { @message }
}
