#!/bin/sh
# Uses the library from another project, as the README says to. It runs in an empty folder.
set -eu

project="$(dirname "$0")/.."
stet new . tool empty
stet add "$project/src" camera/royalties

cat > src/main.stet <<'END'
import io
import camera/royalties
import camera/royalties/design { Design }
import camera/royalties/report

fn main() {
  assessment = royalties.assess(Design.from_json(io.read_stdin()))
  Console.print(report.text(assessment).trim_end())
}
END

stet run < "$project/examples/phone.json" > report
diff "$project/examples/phone.txt" report
