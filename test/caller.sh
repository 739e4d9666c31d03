#!/bin/sh
# A program that must never panic or hang can add this package and make every call. A guard can be
# proved here and still stop such a program, so this tries it from the caller's side. It also
# runs README.md's first example there.
set -e
package=$PWD
caller=$(mktemp -d)
trap 'rm -rf "$caller"' EXIT
cd "$caller"
stet new . tool empty
stet add "$package" local/stagger >added.txt 2>&1
cat added.txt
if grep -q 'could panic' added.txt; then exit 1; fi

# Prints README.md's first block in this language.
first_block() {
  awk -v start='```'"$1" 'inside && $0 == "```" { exit } inside; $0 == start { inside = 1 }' \
    "$package/README.md"
}

first_block stet >src/main.stet
stet run >printed.txt
first_block text | diff - printed.txt

cat >src/main.stet <<'END'
must not panic
must terminate

import local/stagger { CycleLimit, Job, Offsets, Schedule }

pub fn use_all(limit: CycleLimit, period: Int, duration: Int, load: Int, offsets: Offsets) {
  job = Job("a", period, duration, load, offsets) catch e {
    _ = "{e}"
    return
  }

  var schedule = Schedule.new(limit)
  _ = schedule.add(job) catch e { _ = "{e}" }
  _ = schedule.add_all([job, job]) catch e { _ = "{e}" }
  for move in schedule.plan_moves(load) { schedule.move(move.name, move.to) catch e { _ = "{e}" } }
  schedule.move("a", period) catch e { _ = "{e}" }
  schedule.update(job) catch e { _ = "{e}" }
  schedule.remove("a") catch e { _ = "{e}" }
  _ = (schedule.peak(), schedule.cycle(), schedule.load_at(load), schedule.offset_of("a"))
  _ = (job.permits(load), stagger.unavoidable_collisions([job, job]))
}

fn main() { use_all(100, Env.args().size, 1, 1, :anywhere) }
END
stet prove --thorough
