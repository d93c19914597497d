// A file's contents: up to four trees of indirect blocks, as low as the file's size allows.
//
// A pointer waits for its block and that block's bit. The inode waits for all that's beneath it,
// and takes its new size and roots in one change, so a crash keeps an append whole or not at all.
// It can leave an indirect block with sound pointers past the file's end, which the next append
// reuses.
//
// A shortening goes the other way. The inode changes first, and then the pointers past its new end
// are cleared, so a crash in between leaves the same.

import ./cache { Mark }
import ./disk { Block }
import ./errors { Error }
import ./inode { File, root_count }
import ./store { without_trailing_zeros }
import ./volume { Volume }

const pointer_size = 4

// The number of blocks that a file of this size takes up, counting indirect ones.
pub fn blocks_needed(size: Size, block_size: Size) -> Size {
  if size <= block_size { return min(size, 1) }
  var level = size.ceil_div(block_size)
  var total = level
  while level > root_count {
    level = level.ceil_div(block_size / pointer_size)
    total += level
  }

  total
}

// Most appends fit in a file's last block, and then its inode only needs a new size. Returns what
// that must wait for, or none if they don't fit. The way to that block was already waited for, when
// the inode took its present size.
pub inline fn append_in_place(edit volume: Volume, file: File, bytes: [u8]) -> Mark? {
  (_, used) = volume.cache.disk.divide(file.size)
  if used == 0 or used + bytes.size > volume.block_size() { return none }
  block = data_block(edit volume, file, file.size - 1)
  append_to_block(edit volume, block, used, bytes)
}

inline fn append_to_block(edit volume: Volume, block: Block, used: Size, bytes: [u8]) -> Mark {
  volume.cache.change(block, used, bytes, [volume.prerequisites.of_append(block)])
}

// Returns the contents of a new file, on the same terms as `append`.
pub inline fn create(edit volume: Volume, bytes: [u8], edit after: List<Mark>) -> File {
  if not (0 < bytes.size <= volume.block_size()) {
    return append(edit volume, File {}, bytes, edit after)
  }

  File { size: bytes.size, roots: [volume.new_block(bytes, edit after), 0, 0, 0] }
}

// Writes `bytes` past a file's end. Returns what its inode should hold, and adds what the inode
// must wait for to `after`. The caller has made sure that enough blocks are free.
pub fn append(edit volume: Volume, file: File, bytes: [u8], edit after: List<Mark>) -> File {
  var grown = File { size: file.size + bytes.size, roots: file.roots }
  var span = root_span(file.size, volume.block_size())
  while span * root_count < grown.size {
    span *= volume.block_size() / pointer_size
    if file.size > 0 {
      pointers = grown.roots.flat_map(root => root.le_bytes().list())
      grown.roots = [volume.new_block(pointers, edit after), 0, 0, 0]
    }
  }

  each_piece(file.size, bytes, span, (slot, offset, piece) => {
    grown.roots[slot] = fill(edit volume, grown.roots[slot], span, offset, piece, edit after)
  })

  grown
}

// Returns what a file's inode should hold to keep just its first `size` bytes, and the blocks that
// it would then no longer lead to. It changes nothing, and leaves the rest of the cut to `trim`.
pub fn shortened(edit volume: Volume, file: File, size: Size) -> (File, List<Block>) {
  require size <= file.size
  claim volume.cache.history == (old volume).cache.history
  claim if succeeds { result.0.size == size }

  block_size = volume.block_size()
  var tops = file.roots.list(), span = root_span(file.size, block_size), dropped = List<Block>()
  loop {
    dropped.append(blocks(edit volume, tops.split_off(size.ceil_div(span)), span))
    if size == 0 or span == root_span(size, block_size) { break }

    // All that's kept is under the first root, whose children take its place.
    dropped.push(tops[0])
    tops = volume.cache.read(tops[0], pointers_in)
    span /= block_size / pointer_size
  }

  var kept = File { size }
  kept.roots[..tops.size].copy_from(tops)
  (kept, dropped)
}

// Makes appends to the rest of a file's last block wait for the change that shortened it.
pub fn protect_tail(edit volume: Volume, file: File, after: Mark) {
  if file.size % volume.block_size() == 0 { return }
  block = data_block(edit volume, file, file.size - 1)
  volume.prerequisites.add_tail(block, after)
}

// Returns up to `limit` bytes, from `offset` on.
pub inline fn read(edit volume: Volume, file: File, offset: Size, limit: Size) -> List<u8> {
  end = min(offset + limit, file.size)
  var out = List<u8>(), at = offset
  out.reserve(max(end - offset, 0))
  while at < end {
    (_, start) = volume.cache.disk.divide(at)
    count = min(volume.block_size() - start, end - at)
    block = data_block(edit volume, file, at)
    volume.cache.copy_out(block, start, start + count, edit out)
    at += count
  }

  out
}

// Shows `visit` every block that a file leads to, even past its end.
pub inline fn each_block(
  edit volume: Volume,
  file: File,
  visit: fn(edit Volume, Block) fails Error,
) {
  if is_direct(file, volume.block_size()) {
    for root in file.roots {
      if root != 0 { visit(edit volume, root) }
    }
  } else {
    span = root_span(file.size, volume.block_size())
    for block in blocks(edit volume, file.roots, span) { visit(edit volume, block) }
  }
}

// Whether its roots are its data blocks.
fn is_direct(file: File, block_size: Size) -> Bool { file.size <= root_count * block_size }

// Returns all the blocks of some trees that each cover `top_span` bytes.
pub fn blocks(edit volume: Volume, tops: [Block], top_span: Size) -> List<Block> {
  var level = tops.filter(top => top != 0), span = top_span, found = List<Block>()
  while span > volume.block_size() {
    found.extend(level)
    level = level.flat_map(block => volume.cache.read(block, pointers_in))
    span /= volume.block_size() / pointer_size
  }

  found.extend(level)
  found
}

// Trees that each cover `span` bytes, and the change that cleared the pointers to them.
pub data Trimmed { tops: List<Block>, span: Size, cleared: Mark }

// Clears the pointers that a crash or a shortening has left past a file's end, and shows `visit`
// what they led to, without freeing it. They can only be in the indirect blocks above its last
// byte. `after` is the change that gave the inode this size, if that may not be on the disk.
pub inline fn trim(
  edit volume: Volume,
  file: File,
  after: [Mark],
  visit: fn(edit Volume, Trimmed) fails Error,
) {
  block_size = volume.block_size()
  if is_direct(file, block_size) { return }
  var span = root_span(file.size, block_size)
  last = file.size - 1
  var block = file.roots[last / span]
  while span > block_size {
    within = last % span
    span /= block_size / pointer_size
    end = (within / span + 1) * pointer_size
    tops = volume.cache.read(block, bytes => pointers_in(bytes[end..]))
    if not tops.is_empty() {
      cleared = volume.cache.change(block, end, List.filled(block_size - end, u8(0)), after)
      visit(edit volume, Trimmed { tops, span, cleared })
    }

    block = pointer_at(edit volume, block, within / span)
  }
}

fn pointers_in(bytes: [u8]) -> List<Block> {
  end = without_trailing_zeros(bytes).size.round_up(pointer_size)
  bytes[..end].load_le32s(pointer => pointer).filter(pointer => pointer != 0)
}

// The number of bytes that each of a file's roots covers.
fn root_span(size: Size, block_size: Size) -> Size {
  var span = block_size
  while span * root_count < size { span *= block_size / pointer_size }
  span
}

inline fn data_block(edit volume: Volume, file: File, offset: Size) -> Block {
  (number, _) = volume.cache.disk.divide(offset)
  if is_direct(file, volume.block_size()) { return file.roots[number] }

  // Each level of indirect blocks takes this many of the bits of a block's number in the file.
  pointers = volume.block_size() / pointer_size
  bits = u64(pointers).trailing_zeros()
  var below =
    u64(volume.cache.disk.divide(root_span(file.size, volume.block_size())).0).trailing_zeros()
  var block = file.roots[number >> below]
  while below > 0 {
    below -= bits
    block = pointer_at(edit volume, block, (number >> below) & (pointers - 1))
  }

  block
}

fn pointer_at(edit volume: Volume, block: Block, slot: Size) -> Block {
  volume.cache.read(block, bytes => bytes.load_le32(slot * pointer_size))
}

// Writes `bytes` at `offset` in a tree that covers `span` bytes, and returns the tree's top block,
// which is new if `top` is 0.
// allow(may-not-terminate): each call has a smaller span, down to one block.
fn fill(
  edit volume: Volume,
  top: Block,
  span: Size,
  offset: Size,
  bytes: [u8],
  edit after: List<Mark>,
) -> Block {
  if span == volume.block_size() {
    if top == 0 { return volume.new_block(bytes, edit after) }
    after.push(append_to_block(edit volume, top, offset, bytes))
    return top
  }

  block = if top == 0 { volume.new_block([], edit after) } else { top }
  child_span = span / (volume.block_size() / pointer_size)
  each_piece(offset, bytes, child_span, (slot, within, piece) => {
    var below = List<Mark>()
    existing = pointer_at(edit volume, block, slot)
    child = fill(edit volume, existing, child_span, within, piece, edit below)
    if child == existing {
      after.extend(below)
    } else {
      _ = volume.cache.change(block, slot * pointer_size, child.le_bytes(), below)
    }
  })

  after.push(volume.cache.latest(block))
  block
}

// Cuts bytes that begin at `offset` at each multiple of `span`. Gives `visit` the number of the
// span that each piece is in, its offset in that span, and the piece.
fn each_piece<E>(offset: Size, bytes: [u8], span: Size, visit: fn(Size, Size, [u8]) fails E)
    fails E {
  var done = 0
  while done < bytes.size {
    at = offset + done
    count = min(span - at % span, bytes.size - done)
    visit(at / span, at % span, bytes[done..done + count])
    done += count
  }
}
