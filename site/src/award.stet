// The trip and the date that an outcome stands for.
import ../../share/hiking { Outcome, Party, Walk }

// `choice` is the trip's position in the party's list. It's no longer held once it's declined.
pub data Award { choice: Size, walk: Walk, is_held: Bool }

// `outcome` is none before the draw.
pub fn award_of(party: Party, outcome: Outcome?) -> Award? {
  some(:awarded(choice, delay) | :declined(choice, delay)) = outcome else return none
  Award { choice, walk: party.trips[choice].walk(delay), is_held: outcome is some(:awarded(_, _)) }
}

pub fn Award.holds(self, choice: Int) -> Bool { @is_held and @choice == choice }
