// Follows single guests from one seating to the next, to draw them or to say what went wrong.
import ./crowd { Crowd, Guest, Place }

pub data Trip { guest: Guest, from: Place, to: Place }

// A trip for each guest who's at one of `places`, either before or after, in the order of `places`.
pub fn trips_at(places: [Place], before: [Crowd], after: [Crowd]) -> List<Trip> {
  var guests = Set<Guest>(), trips = List<Trip>()
  for place in places {
    for guest in guests_at(place, before) + guests_at(place, after) {
      if guests.has(guest) { continue }
      guests.add(guest)
      trips.push(Trip { guest, from: place_of(guest, before), to: place_of(guest, after) })
    }
  }

  trips
}

fn guests_at(place: Place, crowds: [Crowd]) -> List<Guest> {
  crowds.filter_map(crowd => crowd.guest_at(place))
}

fn place_of(guest: Guest, crowds: [Crowd]) -> Place {
  for crowd in crowds {
    if crowd.place_of(guest) is some(place) { return place }
  }

  panic("a guest has gone missing")
}
