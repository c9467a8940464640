// Which module is at each position, and where its window is.
import crc
import ./frame { Header, Identity, Offset, Position }
import ./window

pub type Layout {
  // A hash of the modules that were discovered. It doesn't depend on anything that a restarted
  // controller would forget.
  pub readonly id: u32,
  pub readonly modules: List<Identity>,
  // Where each window starts in a frame's body, and then where the last one ends.
  offsets: List<Offset>,
} where offsets.size == modules.size + 1 and modules.size <= frame.max_modules
  // Each window has room for three bytes a channel and a seal, and no two overlap.
  claim @offsets[0] == 0
  claim every i, identity in @modules { @offsets[i + 1] == @offsets[i] + 5 + 3 * identity.channels }
  claim every j in 0..@offsets.size {
    every i in 0..j { @offsets[i] < @offsets[j] }
  }

// Packs the windows in the modules' order.
pub fn Layout.new(take modules: List<Identity>) -> Layout {
  require modules.size <= frame.max_modules
  claim result.modules == old modules

  var offsets: List<Offset> = [0], end = 0, id = u32(0)
  for identity in modules {
    end += window.size(identity.channels)
    offsets.push(end)
    id = crc.crc32c(id, identity.serial.le_bytes())
    id = crc.crc32c(id, [u8(identity.channels)])
  }

  Layout { id, modules, offsets }
}

// Lists another module of the same width at a position. The id stays, since the other modules hold
// their windows under it, and some of them may be out of reach.
pub fn Layout.replace(edit self, position: Position, identity: Identity) {
  require position <= @modules.size, identity.channels == @modules[position - 1].channels
  claim @modules == (old @modules).with_item_at(position - 1, identity)
  claim @has_windows_of(old self)

  @modules[position - 1] = identity
}

pub fn Layout.body_size(self) -> Offset { @offsets[@modules.size] }

// Where a module's window starts in a frame's body.
pub fn Layout.start(self, position: Position) -> Offset {
  require position <= @modules.size
  claim result == @modules[..position - 1].sum(identity => 5 + 3 * identity.channels)

  @offsets[position - 1]
}

// Where the byte after a module's window is.
pub fn Layout.end(self, position: Position) -> Offset {
  require position <= @modules.size
  claim result == @start(position) + 5 + 3 * @modules[position - 1].channels

  @offsets[position]
}

// Whether two layouts differ in nothing but their modules' serial numbers.
pub spec fn Layout.has_windows_of(self, other: Layout) -> Bool {
  @id == other.id
    and @offsets == other.offsets
    and @modules.size == other.modules.size
    and every i, identity in @modules { identity.channels == other.modules[i].channels }
}

// Whether a frame either assigns no window, or offers the one that this layout has at its reach to
// a module of just that width.
pub spec fn Layout.agrees_with(self, header: Header) -> Bool {
  (:assign(identity, offset) | :restore(identity, offset)) = header.command else return true
  header.layout == @id
    and 1 <= header.reach <= @modules.size
    and identity.channels == @modules[header.reach - 1].channels
    and offset == @start(header.reach)
}

// Whether a frame either assigns no window, or offers it to the module that's listed at its reach.
pub spec fn Layout.lists_module_of(self, header: Header) -> Bool {
  (:assign(identity, _) | :restore(identity, _)) = header.command else return true
  @modules.get(header.reach - 1) == identity
}

pub proof fn windows_are_apart(layout: Layout, near: Position, far: Position) {
  require near < far <= layout.modules.size
  claim layout.start(near) + 5 + 3 * layout.modules[near - 1].channels <= layout.start(far)
  claim layout.start(far) + 5 + 3 * layout.modules[far - 1].channels <= layout.body_size()
}
