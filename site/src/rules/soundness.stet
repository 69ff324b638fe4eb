// What it takes for the riders' routes to make sense. This is only for claims, and shares no
// helper with the code that lets a route in.
import ./cash { Cash, Note }
import ./city
import ./rider { Rider }
import ./route { Meeting, Stop }
import ./swap { Swap }

pub spec fn are_sound(riders: [Rider]) -> Bool {
  every index in 0..riders.size {
    has_sound_stops(riders[index]) and is_expected(riders, index)
  }
}

// Each door is for a parcel that's still aboard, and comes up once. Each deposit is at a bank, and
// there's at most one meeting, and one call at the hub, which has some notes to move.
pub spec fn has_sound_stops(rider: Rider) -> Bool {
  rider.route.count(stop => stop is :meeting(_)) <= 1
    and rider.route.count(stop => stop is :hub_call(_)) <= 1
    and every stop in rider.route {
      match stop {
        :door(parcel) => parcel < rider.load.parcels.size
          and rider.load.parcels[parcel].fate == :aboard
          and rider.route.count(it => it == stop) == 1
        :bank(place) => city.banks.has(place)
        :meeting(_) => true
        :hub_call(swap) => swap.gives != Cash {} or swap.gets != Cash {}
      }
    }
}

// If this rider is going to meet someone, that one is coming to the same place, to take the notes
// that this one gives and to give those that this one gets.
pub spec fn is_expected(riders: [Rider], index: Size) -> Bool {
  every stop in riders[index].route {
    if stop is :meeting(Meeting { place, partner, swap }) {
      partner != index and partner < riders.size and riders[partner].route.has(:meeting(Meeting {
        place,
        partner: index,
        swap: Swap { gives: swap.gets, gets: swap.gives },
      }))
    }
  }
}

// How many of this note are set aside for the calls on a route.
pub spec fn promised_on(route: [Stop], note: Note) -> Int {
  route.sum(stop => if stop is :hub_call(swap) { swap.gets.count(note) } else { 0 })
}

pub spec fn promised_to(riders: [Rider], note: Note) -> Int {
  riders.sum(rider => promised_on(rider.route, note))
}

// Whether a safe with these notes could serve every call, even if nothing were handed in.
pub spec fn covers_calls(notes: Cash, riders: [Rider]) -> Bool {
  every note: Note { promised_to(riders, note) <= notes.count(note) }
}

// A rider's stops stay sound when one is crossed off, if no other door's parcel has been settled.
pub proof fn cross_off(before: Rider, after: Rider, stop: Stop) {
  require has_sound_stops(before)
  require after.route == before.route.filter(it => it != stop)
    or (before.route.first() == stop and after.route == before.route.without(0))
  require after.load.parcels.size == before.load.parcels.size
  require every i in 0..before.load.parcels.size {
    stop == :door(i) or after.load.parcels[i].fate == before.load.parcels[i].fate
  }

  claim has_sound_stops(after)
  claim every it in after.route { before.route.has(it) }
  claim every it in before.route { it == stop or after.route.has(it) }
  claim if stop is :meeting(_) and before.route.has(stop) {
    every it in after.route { it is not :meeting(_) }
  }
}

// When a call is crossed off, just its own notes stop being set aside.
pub proof fn frees_notes(before: [Rider], after: [Rider], index: Size, swap: Swap) {
  require index < before.size and after.size == before.size
  require before[index].route.first() == Stop.hub_call(swap)
  require after[index].route == before[index].route.without(0)
  require every i in 0..before.size { i == index or after[i].route == before[i].route }

  claim every note: Note {
    0 <= promised_to(after, note) == promised_to(before, note) - swap.gets.count(note)
  }
}
