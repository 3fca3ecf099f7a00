// The lists that most tests make their pools of.
import dense_pool { Share }

pub const quarter = Share.percent(25)
pub const half = Share.percent(50)

pub data Ships { name: List<Text>, fuel: List<u16> }

pub fn ships(take name: List<Text>) -> Ships {
  Ships { fuel: List.filled(name.size, u16(9)), name }
}

pub fn five_ships() -> Ships { ships(["Gull", "Hawk", "Kite", "Tern", "Wren"]) }

pub fn fleet(count: Size) -> Ships { ships(List.filled_by(count, n => "ship {n}")) }

// A patrol has a nested record, and no two of its items are the same.
pub data Axes { x: List<F32>, y: List<F32> }
pub data Patrol { name: List<Text>, position: Axes, fuel: List<u8> }

pub fn patrol() -> Patrol {
  Patrol {
    name: ["Gull", "Hawk", "Kite", "Tern"],
    position: Axes { x: [1.0, 2.0, 3.0, 4.0], y: [5.0, 6.0, 7.0, 8.0] },
    fuel: [10, 20, 30, 40],
  }
}
