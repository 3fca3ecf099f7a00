// Lists whose items have a type that items.tests can't name.
data Secret { code: Int }
pub data PrivateItems { secrets: List<Secret> }

pub fn private_items(ids: [Int]) -> PrivateItems {
  PrivateItems { secrets: ids.map(id => Secret { code: id }) }
}
