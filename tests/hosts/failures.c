// Checks the failures that failures.stet passes on to C.
#include "failures.h"
#include <assert.h>

int main(void) {
  failures_IntList two = {(int64_t[]){0, 7}, 2, 0}, three = {(int64_t[]){1, 2, 3}, 3, 0};

  failures_IntOrWrongSize made = failures_make_pool(two, three);
  assert(made.kind == failures_IntOrWrongSize_failed);
  assert(made.failed.list.size == 1 && made.failed.list.data[0] == 'y');
  assert(made.failed.size == 3 && made.failed.expected == 2);

  failures_FateOrNoSuchPosition fate = failures_fate(2);
  assert(fate.kind == failures_FateOrNoSuchPosition_failed);
  assert(fate.failed.position == 2 && fate.failed.size == 2);

  failures_IntListOrBadLinkOrLostIsPosition links = failures_relink(two, -1);
  assert(links.kind == failures_IntListOrBadLinkOrLostIsPosition_failed);
  assert(links.failed.kind == failures_BadLinkOrLostIsPosition_BadLink);
  assert(links.failed.BadLink.index == 1 && links.failed.BadLink.value == 7);

  links = failures_relink(two, 1);
  assert(links.kind == failures_IntListOrBadLinkOrLostIsPosition_failed);
  assert(links.failed.kind == failures_BadLinkOrLostIsPosition_LostIsPosition);
  assert(links.failed.LostIsPosition.lost == 1);
}
