// A rider: what they carry, where they're going, and what they're doing now.
import ./city { Place, hub }
import ./load { Load }
import ./pouch { Trouble }
import ./route { Meeting, Stop, hub_call_in, meeting_in }
import ./swap { Swap }

pub type Activity =
  | at_hub
  | riding(from: Place, since: Int)
  | serving(Stop)
  | stopped(parcel: Size, trouble: Trouble)
  | awaiting_transfer(parcel: Size)
  | awaiting_partner

pub data Rider {
  name: Text,
  load: Load,
  route: List<Stop>,
  // While they're riding, this is the next junction, which is the first place where they can turn.
  place: Place = hub,
  activity: Activity = :at_hub,
  busy_until: Int = 0,
  is_signed_off: Bool = false,
}

pub fn Rider.place_of(self, stop: Stop) -> Place {
  match stop {
    :door(index) => @load.parcels[index].place
    :bank(place) => place
    :meeting(meeting) => meeting.place
    :hub_call(_) => hub
  }
}

// A rider with no stops left goes back to the hub.
pub fn Rider.destination(self) -> Place { @route.first().map(stop => @place_of(stop)) else hub }

// Whether this is their next stop, and they're at its place.
pub spec fn Rider.has_reached(self, stop: Stop) -> Bool {
  @route.first() == stop
    and @place == match stop {
      :door(index) => @load.parcels[index].place
      :bank(place) => place
      :meeting(meeting) => meeting.place
      :hub_call(_) => Place.yaba
    }
}

pub fn Rider.meeting(self) -> Meeting? { meeting_in(@route) }

pub fn Rider.hub_call(self) -> Swap? { hub_call_in(@route) }

pub fn Rider.is_home(self) -> Bool { @activity == :at_hub and @route.is_empty() }

// Whether they're stuck at a door, and haven't been told to go anywhere else.
pub fn Rider.is_stopped(self) -> Bool {
  @activity is :stopped(parcel, _) and @route.first() == Stop.door(parcel)
}

// A customer can be asked once to pay by phone, while the rider is stuck at their door.
pub fn Rider.transfer_to_ask_for(self) -> Size? {
  :stopped(parcel, _) = @activity else return none
  if @is_stopped() and not @load.parcels[parcel].was_asked_to_transfer { parcel } else { none }
}

pub fn Rider.is_ready_to_meet(self, minute: Int) -> Bool {
  // No notes change hands with a rider who's still on the road, or busy with a customer.
  claim if result {
    @busy_until <= minute and @activity is not :awaiting_transfer(_)
  }

  // And one who's there and free doesn't keep the other waiting.
  claim if @route.first() is some(:meeting(meeting))
      and @has_reached(:meeting(meeting))
      and @activity == :awaiting_partner
      and @busy_until <= minute {
    result
  }

  some(:meeting(meeting)) = @route.first() else return false
  @busy_until <= minute and meeting.place == @place and @activity is not :awaiting_transfer(_)
}

// Begins the next stretch of road toward their destination.
pub fn Rider.ride_on(edit self, minute: Int) {
  next = city.next_toward(@place, @destination())
  @activity = :riding(from: @place, since: minute)
  @busy_until = minute + city.minutes_between(@place, next)
  @place = next
}

// Crosses off the first stop, and spends the time that it takes.
pub fn Rider.finish_stop(edit self, minute: Int) {
  stop = @route.remove(0)
  @activity = :serving(stop)
  @busy_until = minute + stop.minutes()
}
