// Follows single guests from one seating to the next, to draw them or to say what went wrong.
import ./crowd { Crowd, Guest, Place, is_among }

pub data Trip { guest: Guest, from: Place, to: Place }

// A trip for each guest who's at one of `places`, either before or after, in the order of `places`.
pub fn trips_at(places: [Place], before: [Crowd], after: [Crowd]) -> List<Trip> {
  // Each trip is one that its guest makes.
  claim every trip in result {
    is_shown(trip.guest, trip.from, before) and is_shown(trip.guest, trip.to, after)
  }

  // Nobody is left out, and nobody is listed twice.
  claim every place in places {
    every guest: Guest {
      if is_among(guest.at(place), before) or is_among(guest.at(place), after) {
        is_listed(guest, result)
      }
    }
  }

  claim has_no_repeats(result)

  var guests = Set<Guest>(), trips = List<Trip>()
  for place in places {
    invariant has_no_repeats(trips) and are_listed(guests, trips)

    for guest in guests_at(place, before) + guests_at(place, after) {
      if guests.has(guest) { continue }
      guests.add(guest)
      trips.push(Trip { guest, from: place_of(guest, before), to: place_of(guest, after) })
    }
  }

  trips
}

spec fn is_listed(guest: Guest, trips: [Trip]) -> Bool {
  any trip in trips { trip.guest == guest }
}

spec fn are_listed(guests: Set<Guest>, trips: [Trip]) -> Bool {
  every guest: Guest { guests.has(guest) == is_listed(guest, trips) }
}

spec fn has_no_repeats(trips: [Trip]) -> Bool {
  every i in 0..trips.size {
    every j in 0..i { trips[i].guest != trips[j].guest }
  }
}

spec fn is_shown(guest: Guest, place: Place, crowds: [Crowd]) -> Bool {
  any crowd in crowds { crowd.shows(guest, place) }
}

fn guests_at(place: Place, crowds: [Crowd]) -> List<Guest> {
  claim every guest: Guest { result.has(guest) == is_among(guest.at(place), crowds) }

  crowds.filter_map(crowd => crowd.guest_at(place))
}

fn place_of(guest: Guest, crowds: [Crowd]) -> Place {
  for crowd in crowds {
    if crowd.place_of(guest) is some(place) { return place }
  }

  panic("a guest has gone missing")
}
