// Lists whose items have a type that items.tests can't name.
data Secret { code: Int }
pub data Strangers { secrets: List<Secret> }

pub fn strangers(ids: [Int]) -> Strangers {
  Strangers { secrets: ids.map(id => Secret { code: id }) }
}
