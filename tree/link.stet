// How a node refers to a child.

// What a link leads to.
pub type Target = nothing | leaf | node4 | node16 | node48 | node256

// A target, and an index among the tree's targets of that kind, packed into one word.
pub type Link { bits: u64 }
  claim @bits % (1 << target_bits) < Target.all.size

const target_bits = 3

pub const no_link = Link { bits: 0 }

pub fn Link.new(target: Target, index: Size) -> Link {
  claim result.target() == target and result.index() == index

  Link { bits: (u64(index) << target_bits) | u64(Int(target)) }
}

pub fn Link.target(self) -> Target { Target.all[Int(@bits % (1 << target_bits))] }

pub fn Link.is_node(self) -> Bool { @target() is not (:nothing | :leaf) }

pub fn Link.index(self) -> Int { Int(@bits >> target_bits) }

// One child of a node, and the byte that leads to it.
pub data Branch { byte: u8, child: Link } where child != no_link

// A place between bytes, from before byte 0 to after byte 255.
pub type Gap = Int where 0 <= it <= 256
