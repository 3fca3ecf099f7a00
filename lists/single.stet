// How a single List meets `Lists`.
part of lists

List<T: Item> is Lists {
  spec fn has_size(self, size: Int) -> Bool { @size == size }

  spec fn has_entry(self, at: Int, other: List<T>, other_at: Int) -> Bool {
    is_copied(other, other_at, self, at)
  }

  spec fn only_list(self, number: Int) -> List<T> {
    if number == 0 { self } else { [] }
  }

  spec fn splits_into(self, marks: Marks, kept: List<T>, removed: List<T>) -> Bool {
    if @is_empty() {
      kept.is_empty() and removed.is_empty()
    } else {
      is_split(self, marks, kept, removed)
    }
  }

  spec fn joins_splits(self, marks: Marks, kept: List<T>, removed: List<T>) -> Bool {
    prove @only_list(0).splits_into(marks, kept.only_list(0), removed.only_list(0))
      == @splits_into(marks, kept, removed)

    true
  }

  fn refuse_rules() {}

  fn first_size(self) -> Size? { @size }

  fn find_wrong_size(self, expected: Size) -> WrongSize? {
    if @size == expected { none } else { WrongSize { list: "", size: @size, expected } }
  }

  fn fits(self, size: Size) -> Bool { @size == size or @is_empty() }

  fn take_from(edit self, edit more: List<T>) { @append(more.take()) }

  fn squeeze(edit self, mask: Mask) -> List<T> {
    if @is_empty() { [] } else { T.squeeze(edit self, mask) }
  }

  fn trim(edit self) { @shrink_to_fit() }

  fn entry_cost(self) -> Size {
    if @is_empty() { 0 } else { T.cost }
  }

  fn list_count() -> Size { 1 }

  fn empty() -> List<T> { [] }

  // This never runs, since callers test `has_several` first. The trait still needs an answer.
  fn swap_list(edit self, edit other: List<T>, number: Size) {
    if number == 0 { swap(edit self, edit other) }
  }
}
