#!/bin/sh
# Built as JavaScript, a trimmed pool leaves nothing of a wave in its host's memory.
set -e
stet build tests/hosts/waves.stet --lib js -o tmp/waves > /dev/null

# The system's own node comes first, since that's what a host would run.
PATH=$(getconf PATH):$PATH
status=0

# Each wave has its own process, so that it can't hide what it leaves by freeing another's.
check() { node --expose-gc tests/hosts/waves.mjs tmp/waves/index.js "$@" || status=1; }

for shape in floats one_list texts; do
  for route in plain with_report; do check $shape $route 5000000; done
done

# Each shape of pool and each route, at sizes on both sides of where a sweep is shared among cores.
for shape in floats one_list texts one_field nested; do
  for route in plain if_due with_report outside abandoned; do
    for count in 80000 800000; do check $shape $route $count; done
  done
done

exit $status
