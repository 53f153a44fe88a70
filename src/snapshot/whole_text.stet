// Gives a parser all of a text's lines, for the tests. The program reads a file by src/loading.stet
// instead. This isn't in a .tests file, since its claims about a whole snapshot wouldn't be proved
// there.
pub module

import ./format { is_given_by }
import ./problem { Invalid }
import ./snapshot { Parser, Snapshot }

pub fn parse(text: Str) -> Snapshot fails Invalid {
  claim succeeds == format.is_snapshot(text.lines())
  claim if succeeds { is_given_by(result, text.lines()) }

  var parser = Parser.new()
  lines = text.lines()
  for at, line in lines {
    invariant parser.accepted == lines[..at]

    parser.add_line(line)
  }

  parser.finish()
}
