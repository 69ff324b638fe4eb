// What the riders report as the day goes on.
import ./city { Place }
import ./pouch { Trouble }
import ./route { Meeting }
import ./swap { Swap }

pub type News =
  | delivered(parcel: Size, was_surprise: Bool)
  | refused(parcel: Size)
  | stopped(parcel: Size, trouble: Trouble)
  | transfer_failed(parcel: Size)
  | deposited(place: Place, amount: Int)
  | exchanged(Meeting)
  | exchange_failed(Meeting)
  | called_at_hub(Swap)
  | hub_call_failed
  | home

pub data Report { minute: Int, rider: Size, news: News }
