// Elements, and molecules that are made of them.

import ../model { Drawing }
import ./drawings { path }

pub const carbon = 1
pub const hydrogen = 2
pub const chlorine = 4
pub const bromine = 8
pub const oxygen = 16
pub const nitrogen = 32
pub const sulfur = 64

// Atoms in a row, with no hydrogens.
pub fn chain_of(elements: [Int]) -> Drawing { Drawing { ..path(elements.size), nodes: elements } }

// A chain of carbons, and then their hydrogens, along the chain.
pub fn alkane(length: Size) -> Drawing {
  var molecule = Drawing { nodes: List.filled(length, carbon), edges: [] }
  for atom in 0..length {
    if atom > 0 { molecule.edges.push((atom - 1, atom, 1)) }
    for _ in 0..2 + Int(atom == 0) + Int(atom == length - 1) {
      molecule.edges.push((atom, molecule.nodes.size, 1))
      molecule.nodes.push(hydrogen)
    }
  }

  molecule
}

// Adds an atom for each element, joined to the atom `center`.
pub fn attach(edit molecule: Drawing, center: Int, elements: [Int]) {
  for element in elements {
    molecule.edges.push((center, molecule.nodes.size, 1))
    molecule.nodes.push(element)
  }
}

pub fn water() -> Drawing { oxide([hydrogen, hydrogen]) }
pub fn methanol() -> Drawing { oxide([carbon, hydrogen]) }
pub fn dimethyl_ether() -> Drawing { oxide([carbon, carbon]) }

// An oxygen, and then its neighbors. A carbon gets three hydrogens.
fn oxide(neighbors: [Int]) -> Drawing {
  var molecule = Drawing { nodes: [oxygen], edges: [] }
  attach(edit molecule, 0, neighbors)
  for at, element in neighbors {
    if element == carbon { attach(edit molecule, at + 1, [hydrogen; 3]) }
  }

  molecule
}
