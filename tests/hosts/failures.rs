// Checks the failures that failures.stet passes on to Rust.
use stet_failures::stet::Error::Failed;
use stet_failures::*;

fn main() {
    assert!(matches!(
        make_pool(&[1, 2], &[1, 2, 3]),
        Err(Failed(WrongSize { list, size: 3, expected: 2 })) if list == "y"
    ));
    assert!(matches!(fate(2), Err(Failed(NoSuchPosition { position: 2, size: 2 }))));
    assert!(matches!(
        relink(&[0, 7], -1),
        Err(Failed(RelinkFailure::BadLink(BadLink { index: 1, value: 7 })))
    ));
    assert!(matches!(
        relink(&[0, 7], 1),
        Err(Failed(RelinkFailure::LostIsPosition(LostIsPosition { lost: 1 })))
    ));
}
