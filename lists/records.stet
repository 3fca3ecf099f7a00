// How a record or a tuple meets `Lists`, by going through its fields.
part of lists

every record of Lists is Lists {
  spec fn has_size(self, size: Int) -> Bool {
    for part in Self {
      if not self[part].has_size(size) { return false }
    }

    true
  }

  spec fn has_entry(self, at: Int, other: Self, other_at: Int) -> Bool {
    for part in Self {
      if not self[part].has_entry(at, other[part], other_at) { return false }
    }

    true
  }

  spec fn only_list(self, number: Int) -> Self {
    var only = self, first = 0
    for part<F> in Self {
      only[part] = self[part].only_list(number - first)
      first += F.list_count()
    }

    only
  }

  spec fn splits_into(self, marks: Marks, kept: Self, removed: Self) -> Bool {
    for part in Self {
      if not self[part].splits_into(marks, kept[part], removed[part]) { return false }
    }

    true
  }

  spec fn joins_splits(self, marks: Marks, kept: Self, removed: Self) -> Bool {
    claim if @has_size(marks.size()) and splits_each(self, marks, kept, removed) {
      is_swept(self, marks, kept, removed)
    }

    if not (@has_size(marks.size()) and splits_each(self, marks, kept, removed)) { return true }

    var first = 0
    for part<F> in Self {
      prove every number in 0..F.list_count() {
        splits_list(self[part], number, marks, kept[part], removed[part])
      } by {
        prove splits_list(self, first + number, marks, kept, removed)
      }

      prove self[part].joins_splits(marks, kept[part], removed[part])
      prove is_swept(self[part], marks, kept[part], removed[part])
      first += F.list_count()
    }

    true
  }

  fn refuse_rules() {
    _ = has_no_rules<Self>
    for _<F> in Self { F.refuse_rules() }
  }

  fn first_size(self) -> Size? {
    for part in Self {
      if self[part].first_size() is some(size) { return size }
    }

    none
  }

  fn find_wrong_size(self, expected: Size) -> WrongSize? {
    for part in Self {
      if self[part].find_wrong_size(expected) is some(wrong) {
        field: Text = if part.name.is_empty() { "{part.index}" } else { part.name }
        list = if wrong.list.is_empty() { field } else { "{field}.{wrong.list}" }
        return WrongSize { ..wrong, list }
      }
    }

    none
  }

  fn fits(self, size: Size) -> Bool {
    for part in Self {
      if not self[part].fits(size) { return false }
    }

    true
  }

  fn take_from(edit self, edit more: Self) {
    for part in Self { self[part].take_from(edit more[part]) }
  }

  fn squeeze(edit self, mask: Mask) -> Self {
    Self { for part => self[part].squeeze(mask) } catch _ { broke_a_rule() }
  }

  fn trim(edit self) {
    for part in Self { self[part].trim() }
  }

  fn entry_cost(self) -> Size {
    var cost: Size = 0
    for part in Self { cost += self[part].entry_cost() }
    cost
  }

  fn list_count() -> Size {
    var count: Size = 0
    for _<F> in Self { count += F.list_count() }
    count
  }

  fn empty() -> Self {
    Self { for _<F> => F.empty() } catch _ { broke_a_rule() }
  }

  fn swap_list(edit self, edit other: Self, number: Size) {
    var first = 0
    for part<F> in Self {
      if has_several<F> {
        if number >= first { self[part].swap_list(edit other[part], number - first) }
      } else if F.list_count() == 1 and number == first {
        swap(edit self[part], edit other[part])  // `has_several` says why this isn't a call.
      }

      first += F.list_count()
    }
  }
}
