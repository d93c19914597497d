test "changing an inode's bytes is the same as encoding it afresh" (
  links: u16,
  file: File,
  size: Size,
) {
  var bytes = encode(Inode { links, body: :file(file) })
  add_links(edit bytes, 1)
  set_file_size(edit bytes, size)
  expect bytes == encode(Inode { links: u32(links) + 1, body: :file(File { ..file, size }) })
}
