// A sketch of Lagos: its districts, the roads between them, and the quickest ways round.
import json { Json }

// x and y are on the map, which is 1000 wide and 720 high.
pub table Place   | title: Str              | x: Int | y: Int {
  yaba            | "Yaba"                  | 410    | 385
  agege           | "Agege"                 | 190    | 60
  ogba            | "Ogba"                  | 310    | 50
  magodo          | "Magodo"                | 445    | 50
  ketu            | "Ketu"                  | 575    | 65
  egbeda          | "Egbeda"                | 70     | 135
  ikeja           | "Ikeja"                 | 280    | 135
  maryland        | "Maryland"              | 395    | 155
  ojota           | "Ojota"                 | 500    | 130
  ogudu           | "Ogudu"                 | 610    | 150
  ajao            | "Ajao Estate"           | 165    | 205
  oshodi          | "Oshodi"                | 275    | 230
  ilupeju         | "Ilupeju"               | 380    | 240
  gbagada         | "Gbagada"               | 485    | 220
  oworo           | "Oworo"                 | 590    | 240
  ikotun          | "Ikotun"                | 60     | 260
  isolo           | "Isolo"                 | 170    | 305
  mushin          | "Mushin"                | 295    | 315
  shomolu         | "Shomolu"               | 435    | 305
  bariga          | "Bariga"                | 530    | 310
  festac          | "Festac"                | 65     | 410
  mile_2          | "Mile 2"                | 170    | 425
  surulere        | "Surulere"              | 285    | 405
  ebute_metta     | "Ebute Metta"           | 450    | 465
  third_mainland  | "Third Mainland Bridge" | 615    | 410
  ijora           | "Ijora"                 | 335    | 490
  ajegunle        | "Ajegunle"              | 195    | 520
  apapa           | "Apapa"                 | 300    | 585
  idumota         | "Idumota"               | 500    | 545
  marina          | "Marina"                | 490    | 610
  obalende        | "Obalende"              | 605    | 560
  ikoyi           | "Ikoyi"                 | 715    | 540
  victoria_island | "Victoria Island"       | 615    | 665
  oniru           | "Oniru"                 | 745    | 668
  lekki           | "Lekki"                 | 840    | 610
  ikate           | "Ikate"                 | 940    | 650
}

pub Place is Json

pub const hub = Place.yaba
pub const banks: List<Place> = [:yaba, :ikeja, :gbagada, :mile_2, :marina, :lekki]

// Each street runs through its places in order, and can be ridden both ways.
pub const streets: List<List<Place>> = [
  [:ketu, :ojota, :maryland, :ilupeju, :shomolu, :yaba, :ebute_metta, :idumota, :marina],
  [:egbeda, :agege, :ogba, :magodo, :ketu, :ogudu, :oworo, :third_mainland, :obalende],
  [:agege, :ikeja, :oshodi, :mushin, :yaba],
  [:ogba, :ikeja, :maryland],
  [:magodo, :ojota, :ogudu],
  [:oworo, :gbagada, :ilupeju, :oshodi, :isolo, :mile_2, :ajegunle, :apapa, :ijora],
  [:ikeja, :ajao, :ikotun, :festac, :mile_2, :surulere, :yaba],
  [:ikotun, :egbeda, :ajao, :oshodi],
  [:ojota, :gbagada, :shomolu, :bariga, :oworo],
  [:isolo, :mushin, :surulere, :ijora, :idumota, :obalende, :ikoyi, :lekki, :ikate],
  [:ajegunle, :ijora, :ebute_metta, :third_mainland],
  [:obalende, :marina, :victoria_island, :oniru, :lekki],
  [:victoria_island, :ikoyi],
  [:oniru, :ikate],
]

const map_units_a_minute = 9.0

// The quickest way from one place to another: how long it takes, and where it goes first.
data Way { minutes: Int, first: Place }

const ways = quickest_ways()

pub fn minutes_between(from: Place, to: Place) -> Int { ways[Int(from)][Int(to)].minutes }

pub fn next_toward(from: Place, to: Place) -> Place { ways[Int(from)][Int(to)].first }

// The places that a rider passes after leaving `from`, up to and including `to`.
pub fn path(from: Place, to: Place) -> List<Place> {
  var places = List<Place>(), here = from
  while here != to {
    here = next_toward(here, to)
    places.push(here)
  }

  places
}

// The minutes that going by way of `via` adds to a ride.
pub fn detour(from: Place, via: Place, to: Place) -> Int {
  minutes_between(from, via) + minutes_between(via, to) - minutes_between(from, to)
}

// The bank that's least out of the way between two places.
pub fn bank_between(from: Place, to: Place) -> Place {
  banks.min_by(bank => detour(from, bank, to)) else panic("the city has a bank")
}

fn road_minutes(a: Place, b: Place) -> Int {
  length = F64((a.x - b.x).pow(2) + (a.y - b.y).pow(2)).sqrt()
  (length / map_units_a_minute).round().to_int_clamped(1, 60)
}

// This is Floyd and Warshall's method, and runs when the page is built.
fn quickest_ways() -> List<List<Way>> {
  var found = Place.all.map(from => Place.all.map(to => direct_way(from, to)))
  for via in 0..found.size {
    for from in 0..found.size {
      for to in 0..found.size {
        minutes = found[from][via].minutes + found[via][to].minutes
        if minutes < found[from][to].minutes {
          found[from][to] = Way { minutes, first: found[from][via].first }
        }
      }
    }
  }

  found
}

fn direct_way(from: Place, to: Place) -> Way {
  if from == to { return Way { minutes: 0, first: to } }
  Way { minutes: if has_road(from, to) { road_minutes(from, to) } else { 9999 }, first: to }
}

fn has_road(a: Place, b: Place) -> Bool {
  for street in streets {
    for i in 1..street.size {
      if (street[i - 1], street[i]) == (a, b) or (street[i - 1], street[i]) == (b, a) {
        return true
      }
    }
  }

  false
}
