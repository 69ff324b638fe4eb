// The parts of the map that never change: water, land, roads, names and banks.
import icons { Icon }
import ../rules/city { Place }

// The shapes run well past the map's edges, so that they fill a frame of any shape.
const mainland = """
  M -900 -900 H 1900 V 20 Q 1000 70 860 60 Q 740 50 700 110 Q 670 170 655 215 Q 640 275 590 290
  Q 565 300 565 345 Q 560 390 520 420 Q 500 440 498 470 Q 490 500 440 505 Q 395 508 385 550
  Q 378 610 320 622 Q 240 630 170 596 Q 80 570 -60 590 L -900 600 Z
  """

const lagos_island = """
  M 452 545 Q 470 512 530 518 Q 590 520 640 512 Q 710 488 765 508 Q 795 535 760 572
  Q 720 598 640 596 Q 580 596 540 630 Q 490 652 455 625 Q 435 590 452 545 Z
  """

const lekki_peninsula = """
  M 545 690 Q 545 645 600 626 Q 660 612 730 620 Q 775 615 795 585 Q 830 555 900 565
  Q 980 570 1060 540 L 1900 520 V 706 H 620 Q 555 712 545 690 Z
  """

const tarkwa_bay = """
  M -900 640 L 40 630 Q 130 625 200 650 Q 300 672 390 660 Q 450 660 470 690 Q 450 708 380 706
  H -900 Z
  """

pub fn line_through(places: [Place]) -> Text { places.map(it => "{it.x},{it.y}").join(" ") }

pub view Scenery() {
  for shape in [mainland, lagos_island, lekki_peninsula, tarkwa_bay] {
    <path class="land" d={shape}/>
  }
  <text class="water" x="830" y="215">"Lagos Lagoon"</text>
  <Legend/>
  <text class="bridge" transform="translate(632 392) rotate(84)">"Third Mainland Bridge"</text>
  for i, street in city.streets key i { <polyline class="verge" points={line_through(street)}/> }
  for i, street in city.streets key i { <polyline class="road" points={line_through(street)}/> }
}

// A name goes under its junction, unless the calls' pins or the riders at the hub would cover it.
table name_offset(place: Place) -> (Int, Int) {
  :yaba    => (66, 5)
  :shomolu => (8, -19)
  else     => (0, 29)
}

pub view Landmarks() {
  for place in Place.all {
    if place == :third_mainland { continue }
    (x, y) = name_offset(place)
    <g transform="translate({place.x} {place.y})">
      <circle class="junction" r="4"/>
      <text class="name" x="{x}" y="{y}">{place.title}</text>
      if city.banks.has(place) {
        <g transform="translate({if place == city.hub { 34 } else { 28 }} 0)"><Bank/></g>
      }
    </g>
  }
}

pub view HubSign() {
  <g class="sign" transform="translate({city.hub.x} {city.hub.y})">
    <rect class="hub" x="-19" y="-12" width="38" height="24" rx="6"/>
    <text class="hub-name" y="4.5">"HUB"</text>
  </g>
}

view Bank() {
  <g class="bank">
    <rect x="-11" y="-11" width="22" height="22" rx="5"/>
    <Icon name={icons.landmark} x="-8" y="-8" width="16" height="16"/>
  </g>
}

view Legend() {
  <g class="legend" transform="translate(790 300)">
    <circle class="door" r="10"/>
    <text x="22" y="5">"Door, in route order"</text>
    <circle class="door" cy="34" r="8"/>
    <circle class="trouble" cy="34" r="13"/>
    <text x="22" y="39">"Trouble ahead"</text>
    <g transform="translate(0 68)"><Bank/></g>
    <text x="22" y="73">"Bank"</text>
  </g>
}
