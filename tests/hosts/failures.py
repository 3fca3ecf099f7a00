# Checks the failures that failures.stet passes on to Python.
from stet_failures import BadLink, Fate, LostIsPosition, NoSuchPosition, WrongSize
from stet_failures import fate, make_pool, relink, take_handle


def failure(kind, call, *arguments):
    try:
        call(*arguments)
    except kind as error:
        return error
    raise AssertionError(f"{call.__name__} didn't fail")


error = failure(WrongSize, make_pool, [1, 2], [1, 2, 3])
assert (error.list, error.size, error.expected) == ("y", 3, 2)
error = failure(NoSuchPosition, fate, 2)
assert (error.position, error.size) == (2, 2)
error = failure(BadLink, relink, [0, 7], -1)
assert (error.index, error.value) == (1, 7)
assert failure(LostIsPosition, relink, [0, 7], 1).lost == 1
assert fate(1) == Fate.kept(0) and take_handle() == 0
