// Tells which types are cheap to copy, since a trait's block can't ask whether a type is Plain.
// A wrong answer would only cost time.

pub trait Flat reads {
  // Whether it's known to hold nothing but numbers and Bools.
  const is_flat: Bool
}

trait Scalar {}
Bool is Scalar
u8 is Scalar
i8 is Scalar
u16 is Scalar
i16 is Scalar
u32 is Scalar
i32 is Scalar
F32 is Scalar
u64 is Scalar
Int is Scalar
F64 is Scalar

every Scalar is Flat {
  is_flat = true
}

every record of Flat is Flat {
  is_flat = has_flat_parts<Self>()
}

every other type is Flat {
  is_flat = false
}

fn has_flat_parts<R: record of Flat>() -> Bool {
  for _<F> in R {
    if not F.is_flat { return false }
  }

  true
}
