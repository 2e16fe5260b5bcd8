// The rooms of the house, their trays and their stoves.
import ./weather { Outdoors }
import ./worm { Degrees }

// `charcoal` is the price, in coppers, of warming the room by one degree for a day.
pub table Room | charcoal: Int {
  nursery      | 3
  hall         | 14
  loft         | 8
  cellar       | 8
}

pub const tray_count = 12
pub type TrayId = Int where 0 <= it < tray_count

pub table room_of(tray: TrayId) -> Room {
  0..=1 => :nursery
  2..=7 => :hall
  8..=9 => :loft
  else  => :cellar
}

pub fn Room.trays(self) -> List<TrayId> { all_trays().filter(tray => room_of(tray) == self) }

pub fn all_trays() -> List<TrayId> { List.filled_by(tray_count, tray => tray) }

pub fn letter(tray: TrayId) -> Str { "ABCDEFGHIJKL"[tray..tray + 1] }

pub fn Room.unheated(self, outside: Outdoors) -> Degrees {
  match self {
    :nursery => outside + 3
    :hall => (3 * outside + 28) / 4
    :loft => outside + 6
    :cellar => (outside + 36) / 3
  }
}

// What a stove may be set to.
pub type Setting = Int where 14 <= it <= 32

pub data Climate { temperature: Degrees, cost: Size }

// A stove warms its room to its setting, or as near as the money allows. It can't cool it.
pub fn Room.climate(self, outside: Outdoors, stove: Setting?, money: Size) -> Climate {
  claim result.cost <= money
  claim result.cost == (result.temperature - @unheated(outside)) * @charcoal

  // It's never warmer than its setting, and it's only cooler if another degree can't be paid for.
  claim @unheated(outside) <= result.temperature <= max(@unheated(outside), stove else 0)
  claim result.temperature >= (stove else 0) or result.cost + @charcoal > money

  unheated = @unheated(outside)
  wanted = if stove is some(setting) { max(setting - unheated, 0) } else { 0 }
  degrees = min(wanted, money / @charcoal)
  Climate { temperature: unheated + degrees, cost: degrees * @charcoal }
}

expect Room.all.map(room => room.unheated(12)) == [15, 16, 18, 16]
expect Room.all.map(room => room.unheated(30)) == [33, 29, 36, 22]
expect Room.hall.climate(12, 25, 1000) == Climate { temperature: 25, cost: 126 }
expect Room.hall.climate(12, 25, 30) == Climate { temperature: 18, cost: 28 }
expect Room.hall.climate(12, none, 1000) == Climate { temperature: 16, cost: 0 }
expect Room.hall.climate(30, 25, 1000) == Climate { temperature: 29, cost: 0 }
expect Room.loft.trays().map(tray => "{letter(tray)}") == ["I", "J"]
