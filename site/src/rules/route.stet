// The stops that a rider has still to make.
import json { Json }
import ./cash { Cash }
import ./city { Place }
import ./swap { Swap }

pub const minutes_at_door = 8
pub const minutes_at_bank = 12
pub const minutes_at_meeting = 4
pub const minutes_at_hub_call = 4

// One rider's side of a meeting. The partner's route has the same meeting, the other way round.
pub data Meeting { place: Place, partner: Size, swap: Swap }

pub fn Meeting.mirrored(self, rider: Size) -> Meeting {
  Meeting { place: @place, partner: rider, swap: @swap.mirrored() }
}

// In a saved day, a meeting's two bundles stand beside its place and its partner.
pub data SavedMeeting { place: Place, partner: Size, gives: Cash, gets: Cash }
pub SavedMeeting is Json

pub Meeting is StandIn {
  fn stand_in(self) -> SavedMeeting {
    SavedMeeting { place: @place, partner: @partner, gives: @swap.gives, gets: @swap.gets }
  }

  fn from_stand_in(take saved: SavedMeeting) -> Meeting? {
    swap = Swap { gives: saved.gives, gets: saved.gets }
    Meeting { place: saved.place, partner: saved.partner, swap }
  }
}

// A door has the position of its parcel in the rider's load.
pub type Stop = door(Size) | bank(Place) | meeting(Meeting) | hub_call(Swap)
pub Stop is Json

pub fn Stop.minutes(self) -> Int {
  match self {
    :door(_) => minutes_at_door
    :bank(_) => minutes_at_bank
    :meeting(_) => minutes_at_meeting
    :hub_call(_) => minutes_at_hub_call
  }
}

pub fn meeting_in(route: [Stop]) -> Meeting? {
  for stop in route {
    if stop is :meeting(meeting) { return meeting }
  }

  none
}

pub fn hub_call_in(route: [Stop]) -> Swap? {
  for stop in route {
    if stop is :hub_call(swap) { return swap }
  }

  none
}
