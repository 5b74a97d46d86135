// The words that claims use for a node's children. Whatever its size, a node stands for a list with
// a link for each of the 256 bytes. Nothing here is compiled.
import ./link { Branch, Link, no_link }

// All that can be seen of a node.
pub spec data View { depth: Int, children: [Link] }

pub spec fn View.with_child(self, byte: u8, child: Link) -> View {
  require @children.size == 256

  View { depth: @depth, children: @children.with_item_at(byte, child) }
}

pub spec fn child_count(children: [Link]) -> Int { children.count(child => child != no_link) }

// Whether these are all the branches of a node with these children, in ascending order.
pub spec fn are_branches_of(branches: [Branch], children: [Link]) -> Bool {
  children.size == 256
    and is_ascending(branches)
    and (every branch in branches { children[branch.byte] == branch.child })
    and every byte in 0..256 {
      children[byte] == no_link or any branch in branches { branch.byte == byte }
    }
}

pub spec fn is_ascending(branches: [Branch]) -> Bool {
  every j in 0..branches.size {
    every i in 0..j { branches[i].byte < branches[j].byte }
  }
}

// Whether this is the branch with the lowest byte after the gap, or none if there's no such branch.
pub spec fn is_first_after(found: Branch?, children: [Link], gap: Int) -> Bool {
  children.size == 256
    and gap >= 0
    and if found is some(branch) {
      gap <= branch.byte
        and children[branch.byte] == branch.child
        and every byte in gap..Int(branch.byte) { children[byte] == no_link }
    } else {
      every byte in gap..256 { children[byte] == no_link }
    }
}

// The same for the branch with the highest byte before the gap.
pub spec fn is_last_before(found: Branch?, children: [Link], gap: Int) -> Bool {
  children.size == 256
    and gap <= 256
    and if found is some(branch) {
      branch.byte < gap
        and children[branch.byte] == branch.child
        and every byte in Int(branch.byte) + 1..gap { children[byte] == no_link }
    } else {
      every byte in 0..gap { children[byte] == no_link }
    }
}

pub spec fn is_only_child(child: Link, children: [Link]) -> Bool {
  child != no_link and any byte in 0..children.size {
    children[byte] == child
      and every other in 0..children.size { other == byte or children[other] == no_link }
  }
}

pub proof fn one_branch_for_each_child(branches: [Branch], children: [Link]) {
  require are_branches_of(branches, children)
  decreases branches.size

  claim branches.size == child_count(children)

  if branches.last() is some(last) {
    one_branch_for_each_child(
      branches[..branches.size - 1],
      children.with_item_at(last.byte, no_link),
    )
  }
}

pub proof fn branches_decide_children(branches: [Branch], a: [Link], b: [Link]) {
  require are_branches_of(branches, a), are_branches_of(branches, b)

  claim a == b
}
