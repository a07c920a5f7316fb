// Made-up networks to start from.
import ./rules/network { Network, Origin }
import ./rules/sheet

const worldwide_sheet: Str = embed "examples/worldwide.csv"
const near_miss_sheet: Str = embed "examples/near_miss.csv"
const rush_hour_sheet: Str = embed "examples/rush_hour.csv"

pub table Example | title: Str {
  worldwide       | "A worldwide network"
  near_miss       | "The five-minute miss"
  rush_hour       | "Everyone on the hour"
}

pub fn Example.network(self) -> Network {
  text = match self {
    :worldwide => worldwide_sheet
    :near_miss => near_miss_sheet
    :rush_hour => rush_hour_sheet
  }

  sheet.read(text).network catch e { panic("an example can't be read: {e}") }
}

pub fn empty() -> Network {
  Network(Origin { name: "origin" }, []) catch _ { panic("an origin by itself has no flaw") }
}

expect Example.all.map(it => it.network().mirrors.size) == [13, 2, 9]
