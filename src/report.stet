// Writes out all that was found in a program.
import ./inference
import ./program { Program }
import ./signature { signature }

// Passes the report to `print` a line at a time, since it can be much larger than the program.
pub fn write_report<E>(program: Program, print: fn(Str) fails E) {
  summaries = inference.infer(program)
  for id, function in program.functions {
    print(signature(program.effects, function, summaries[id]))
  }
}
