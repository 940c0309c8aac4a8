// Two programs that use the package. One counts functional groups in a molecule, and the other
// finds shapes to rewrite in a dataflow graph.

import subgraph { Anchor, DistinctSearch, Graph, Search }

type Element = carbon | oxygen
type Bond = single | double | aromatic
type Molecule = Graph<Element, Bond>

// Aspirin, without its hydrogens. Atoms 0 to 5 are the ring.
fn aspirin() -> Molecule {
  var atoms = List.filled(13, Element.carbon)
  for atom in [7, 8, 9, 11] { atoms[atom] = :oxygen }
  var bonds = List.filled_by(6, atom => (Int(atom), (atom + 1) % 6, Bond.aromatic))
  bonds.extend([(0, 6, :single), (6, 7, :double), (6, 8, :single)])
  bonds.extend([(1, 9, :single), (9, 10, :single), (10, 11, :double), (10, 12, :single)])
  Graph.undirected(atoms, bonds)
}

fn print_groups(name: Str, group: Molecule, molecule: Molecule) {
  // A plain search would give a symmetric group several times, and a benzene ring 12 times.
  var search = DistinctSearch.new(group, molecule, :induced), count = 0
  while search.next((a, b) => a == b, (a, b) => a == b) is some(atoms) {
    Console.print("{name} at atoms {atoms}")
    count += 1
  }

  Console.print("{name} occurs {count.with_noun("time", "times")}")
}

type Operation = input | add | multiply

// A pattern's node is an operation, or none for any. An edge says which operand it feeds.
fn print_squares(program: Graph<Operation, Int>) {
  square = Graph<Operation?, Int>.directed([none, :multiply], [(0, 1, 0), (0, 1, 1)])
  var search = Search.new(square, program, :non_induced)
  loop {
    // The budget is tiny, to show a pause.
    match search.advance(4, (wanted, op) => wanted is none or wanted == op, (a, b) => a == b) {
      :found(nodes) => Console.print("node {nodes[1]} squares node {nodes[0]}")
      :out_of_steps => Console.print("paused after {search.steps_taken} steps")
      :finished => break
    }
  }
}

// Asks whether one node adds two products, and looks at no more of the program than that takes.
fn print_sum_of_products(program: Graph<Operation, Int>, node: Int) {
  sum = Graph<Operation, Int>.directed([:multiply, :multiply, :add], [(0, 2, 0), (1, 2, 1)])
  var search =
    Search.anchored(sum, program, :non_induced, Anchor { pattern_node: 2, target_node: node })
  if search.next((a, b) => a == b, (a, b) => a == b) is some(nodes) {
    Console.print("node {node} adds the products at nodes {nodes[0]} and {nodes[1]}")
  } else {
    Console.print("node {node} isn't a sum of products")
  }
}

fn main() {
  carboxyl = Molecule.undirected([:carbon, :oxygen, :oxygen], [(0, 1, :double), (0, 2, :single)])
  ring_bonds = List.filled_by(6, atom => (Int(atom), (atom + 1) % 6, Bond.aromatic))
  benzene = Molecule.undirected(List.filled(6, Element.carbon), ring_bonds)
  print_groups("C(=O)O", carboxyl, aspirin())
  print_groups("benzene ring", benzene, aspirin())

  // x * y + x * x, where x is node 0 and y is node 1.
  operations: List<Operation> = [:input, :input, :multiply, :multiply, :add]
  operands: List<(Int, Int, Int)> = [
    (0, 2, 0),
    (1, 2, 1),
    (0, 3, 0),
    (0, 3, 1),
    (2, 4, 0),
    (3, 4, 1),
  ]
  program = Graph.directed(operations, operands)
  print_squares(program)
  print_sum_of_products(program, 4)
}
