// Huts, and the parties and trips that need their bunks.
import ./calendar { Name }

pub type Bunks = Int where 1 <= it <= 999, "Enter from 1 to 999 bunks."
pub type Altitude = Int where 0 <= it <= 9_000, "Enter from 0 to 9,000 meters."

pub data HutDetails { name: Name, bunks: Bunks, altitude: Altitude? = none }

// The id tells a hut from the others in its season.
pub data Hut { key id: Int, details: HutDetails }

pub fn find_hut(huts: [Hut], id: Int) -> HutDetails? {
  huts.first_where(hut => hut.id == id)?.details
}
