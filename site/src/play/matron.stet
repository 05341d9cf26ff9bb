// Matron crosses the room with the things that an order has used.
import ../art/draw { Paths }
import ../art/people
import ../art/pictures { picture_of }
import ../things { Thing }

const tray_width = 240.0
const picture_scale = 0.66

pub view Matron(tray: [Thing]) {
  live names = tray.map(thing => thing.name).join(", ")

  <svg class="matron" viewBox="0 0 400 380" role="img" aria-label="Matron carries away: {@names}">
    for i, thing in tray key i {
      middle = 10.0 + tray_width * (F64(i) + 0.5) / F64(tray.size)
      <g transform="translate({middle} 166) scale({picture_scale}) translate(-50 -91)">
        <Paths drawing={picture_of(thing)}/>
      </g>
    }
    <Paths drawing={people.matron}/>
  </svg>
}
