// Programs for the other tests to use.
import ./assembly
import ./program { Loaded }

// Assembles the code for a machine with the largest memory, and reads it back from its file.
pub fn load(code: Str) -> Loaded {
  program.decode(program.encode(assembly.parse("memory 65535 {code}")))
}
