// What wardens see of each hut on each night. Before the draw, that's what would happen if every
// party had its first choice, on its first date.
import time { Date }
import unicode
import server/backend { Staff }
import ../share/hiking { Hut, Stay }
import ./access
import ./account
import ./allotment { Place }
import ./state { State }

// `guests` has a count for each of the chart's huts.
pub data Night { date: Date, guests: List<Int> }

pub data Chart { huts: List<Hut>, nights: List<Night>, is_drawn: Bool }

export query chart(warden: Staff, db: State, season_id: Text) -> Chart {
  season = access.managed_season(db, warden, season_id)
  taken = allotment.occupancy_of(places_to_count(db, warden, season_id))
  nights = season.schedule.first_night.through(season.schedule.last_night).map(date => Night {
    date,
    guests: season.huts.map(hut => taken.at(Stay { hut_id: hut.id, night: date.day_number() })),
  })

  Chart { huts: season.huts, nights, is_drawn: db.draws.has(season_id) }
}

// A party at a hut, with the huts that it sleeps at on the nights before and after.
pub data Guest { party: Text, leader: Text, size: Int, previous_hut: Int?, next_hut: Int? }

export query guest_list(
  warden: Staff,
  db: State,
  season_id: Text,
  hut_id: Int,
  date: Date,
) -> List<Guest> {
  places =
    places_to_count(db, warden, season_id).sorted_by(place => unicode.lower(place.party.name))
  places.filter_map(place => {
    walk = try place.held_walk()
    at = date.day_number() - walk.first_night
    if walk.huts.get(at) != hut_id { return none }
    some(Guest {
      party: place.party.name,
      leader: account.name_of(db, place.leader_id),
      size: place.party.size,
      previous_hut: walk.huts.get(at - 1),
      next_hut: walk.huts.get(at + 1),
    })
  })
}

fn places_to_count(db: State, warden: Staff, season_id: Str) -> List<Place> {
  if access.whole_draw(db, warden, season_id) is some(draw) { return draw.places }
  access.parties(db, warden, season_id)
    .map(((leader_id, party)) => Place { leader_id, party, outcome: :awarded(0, 0) })
}
