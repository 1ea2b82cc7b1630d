// Two small uses of the package: a type checker that picks an overload, and a circuit editor with
// undo.
import disjoint { DisjointSets }

// What's known about a type variable.
type Type = unknown | int | text

data Mismatch { first: Type, second: Type }

fn unify(first: Type, second: Type) -> Type {
  if first is :unknown { return second }
  if second is :unknown or second == first { return first }
  fail Mismatch { first, second }
}

// Checks the call repeat(x, n), where n is an int and x's type isn't known yet.
fn pick_overload() {
  var types = DisjointSets<Text, Type>.new()
  types.add("int", :int)
  types.add("text", :text)
  types.add("x", :unknown)
  types.add("n", :int)

  for (x_type, n_type) in [("int", "text"), ("text", "int")] {
    // The first overload binds x before it fails on n, and the attempt takes that back.
    types.attempt((edit trial) => {
      trial.union("x", x_type, unify)
      trial.union("n", n_type, unify)
    }) catch Mismatch(mismatch) {
      Console.print(
        "repeat({x_type}, {n_type}) doesn't fit: {mismatch.first} isn't {mismatch.second}"
      )
      print_type(types, "x")
      continue
    }

    Console.print("repeat({x_type}, {n_type}) fits")
    print_type(types, "x")
    return
  }
}

fn print_type(types: DisjointSets<Text, Type>, variable: Str) {
  Console.print("  {variable} is {types.value(variable) else panic("the variable was added")}")
}

// A net's value is the load of its pins, in milliamps.
fn wire_circuit() {
  var nets = DisjointSets<Text, Int>.new()
  for (pin, load) in [("supply", 0), ("led", 20), ("sensor", 5), ("motor", 800)] {
    nets.add(pin, load)
  }

  nets.union("supply", "led", (a, b) => a + b)
  nets.union("led", "sensor", (a, b) => a + b)
  print_supply(nets, "wired")

  undo_point = nets.checkpoint()
  nets.union("motor", "sensor", (a, b) => a + b)
  print_supply(nets, "with the motor")

  nets.roll_back(undo_point)
  nets.release(undo_point)
  print_supply(nets, "after undo")
}

fn print_supply(nets: DisjointSets<Text, Int>, label: Str) {
  pins = nets.group_size("supply") else panic("the supply was added")
  load = nets.value("supply") else panic("the supply was added")
  Console.print("{label}: the supply's net has {pins} pins, and draws {load} mA")
}

fn main() {
  pick_overload()
  wire_circuit()
}
