// What it takes for the riders' routes to make sense. This is only for claims, and shares no
// helper with the code that lets a route in.
import ./city
import ./rider { Rider }
import ./route { Meeting, Stop }

pub spec fn are_sound(riders: [Rider]) -> Bool {
  every index in 0..riders.size {
    has_sound_stops(riders[index]) and is_expected(riders, index)
  }
}

// Each door is for a parcel that's still aboard, and comes up once. Each deposit is at a bank, and
// there's at most one meeting.
pub spec fn has_sound_stops(rider: Rider) -> Bool {
  rider.route.count(stop => stop is :meeting(_)) <= 1 and every stop in rider.route {
    match stop {
      :door(parcel) => parcel < rider.load.parcels.size
        and rider.load.parcels[parcel].fate == :aboard
        and rider.route.count(it => it == stop) == 1
      :bank(place) => city.banks.has(place)
      :meeting(_) => true
    }
  }
}

// If this rider is going to meet someone, that one is coming to the same place, to take the notes
// that this one gives and to give those that this one gets.
pub spec fn is_expected(riders: [Rider], index: Size) -> Bool {
  every stop in riders[index].route {
    if stop is :meeting(Meeting { place, partner, gives, gets }) {
      partner != index and partner < riders.size and riders[partner].route.has(:meeting(Meeting {
        place,
        partner: index,
        gives: gets,
        gets: gives,
      }))
    }
  }
}
