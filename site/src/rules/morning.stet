// Makes up a day's orders. The same number and level always give the same day.
import json { Json }
import random { Rng }
import ./cash { Cash }
import ./city { Place }
import ./day { Day, opening_time }
import ./load { Load }
import ./parcel { Customer, Parcel, Payment }
import ./rider { Rider }
import ./route { Stop, minutes_at_door }

pub type DayNumber = Int where 1 <= it <= 9999, "Choose a day from 1 to 9999."

pub fn day_after(number: DayNumber) -> DayNumber { number % 9999 + 1 }

// `slack` is how many minutes a route can lose before its parcels are late.
pub table Level | title: Str      | limit: Int | cash_share: F64 | surprise_share: F64 | slack: Int {
  quiet         | "Quiet Tuesday" | 30_000     | 0.65            | 0.1                 | 60
  market        | "Market day"    | 25_000     | 0.75            | 0.25                | 45
  month_end     | "Month end"     | 20_000     | 0.85            | 0.35                | 35
}

pub Level is Json

const parcels_each = 7

data Beat { rider: Text, places: List<Place> }

// Each beat is a loop from the hub, in riding order.
const beats: List<Beat> = [
  Beat {
    rider: "Tunde",
    places: [:oshodi, :ajao, :egbeda, :agege, :ogba, :ikeja, :maryland, :ilupeju],
  },
  Beat {
    rider: "Amaka",
    places: [:shomolu, :gbagada, :ojota, :magodo, :ketu, :ogudu, :oworo, :bariga],
  },
  Beat {
    rider: "Musa",
    places: [:mushin, :isolo, :festac, :mile_2, :ajegunle, :apapa, :ijora, :surulere],
  },
  Beat {
    rider: "Efe",
    places: [
      :ebute_metta, :idumota, :marina, :victoria_island, :oniru, :ikate, :lekki, :ikoyi, :obalende,
    ],
  },
]

const customer_names = """
  Mrs Adeyemi, Chinedu, Alhaji Bello, Folake, Dr Okafor, Ngozi, Mr Balogun, Yetunde, Emeka, Halima,
  Pastor Eze, Bisi, Kelechi, Mama Tobi, Segun, Zainab, Uche, Mrs Ojo, Dayo, Blessing, Femi, Aisha,
  Chief Coker, Ifeoma, Kunle, Ebere, Baba Sikiru, Temi, Obinna, Ronke
  """

const item_names = """
  Ankara fabric, phone charger, sandals, shea butter, school books, earbuds, palm oil, hair bundles,
  torch, adire scarf, football shirt, baby wipes, chin chin, power bank, gele, black soap, perfume,
  kettle, Ofada rice, suya spice, umbrella, wall clock, coral beads, novel, mosquito net, zobo mix,
  flask, ludo board, fila cap, pepper grinder
  """

pub fn new_day(number: DayNumber, level: Level) -> Day {
  var rng = random.stream(number, Int(level))
  var names = shuffled(edit rng, customer_names), items = shuffled(edit rng, item_names)
  var riders = List<Rider>(), customers = List<List<Customer>>()
  for beat in beats {
    parcels = parcels_for(edit rng, beat, level, edit names, edit items)
    route = List.filled_by(parcels.size, index => Stop.door(index))
    riders.push(Rider {
      name: beat.rider,
      load: Load(float(edit rng), level.limit, parcels),
      route,
    })

    customers.push(parcels.map(parcel => customer_for(edit rng, parcel, level)))
  }

  Day(riders, customers)
}

fn shuffled(edit rng: Rng, names: Str) -> List<Text> {
  var all = List<Text>()
  for name in names.split(',') { all.push(name.trim()) }
  rng.shuffle(edit all)
  all
}

fn float(edit rng: Rng) -> Cash {
  Cash {
    n1000: 1,
    n500: rng.between(1, 3),
    n200: rng.between(2, 5),
    n100: rng.between(1, 4),
    n50: rng.between(1, 4),
  }
}

fn parcels_for(
  edit rng: Rng,
  beat: Beat,
  level: Level,
  edit names: List<Text>,
  edit items: List<Text>,
) -> List<Parcel> {
  var places = copy beat.places
  while places.size > parcels_each { _ = places.remove(rng.below(places.size)) }

  var parcels = List<Parcel>(), here = city.hub, minute = opening_time
  for place in places {
    minute += city.minutes_between(here, place)
    price = 50 * rng.between(36, 170)
    parcels.push(Parcel {
      customer: names.remove(0),
      item: items.remove(0),
      place,
      price,
      due: (minute + level.slack + rng.below(60)).ceil_div(15) * 15,
      payment: if rng.chance(level.cash_share) { cash_for(edit rng, price) } else { :phone },
    })

    minute += minutes_at_door
    here = place
  }

  parcels
}

// Most people pay in thousands. Some have a ₦500 note, and some count out the exact money with the
// last of it in small notes, which restocks the pouch.
fn cash_for(edit rng: Rng, price: Int) -> Payment {
  halves = price.ceil_div(500)
  wallet = Cash { n1000: price / 1000 - 1, n500: 2, n200: 3, n100: 3, n50: 3 }
  :cash(match rng.below(10) {
    0..=5 => Cash { n1000: price.ceil_div(1000) }
    6 => Cash { n1000: halves / 2, n500: halves % 2 }
    else => wallet.change_for(price) else panic("the small notes make any multiple of 50 to 2,000")
  })
}

fn customer_for(edit rng: Rng, parcel: Parcel, level: Level) -> Customer {
  can_transfer = rng.chance(0.4)
  if not rng.chance(level.surprise_share) {
    return Customer { payment: parcel.payment, can_transfer }
  }

  match rng.below(4) {
    0 => Customer { payment: none }
    1 => Customer { payment: Payment.phone }
    else => Customer { payment: :cash(Cash { n1000: parcel.price.ceil_div(1000) }), can_transfer }
  }
}
