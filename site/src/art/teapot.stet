// The headmaster as a teapot, to go inside an <svg>.
import ./draw { Paths }
import ./people { Mood }

// His lid rattles whenever `rattles` changes, since a new key starts its animation again.
pub view Teapot(mood: Mood, rattles: Int) {
  <g class="steam"><Paths drawing={people.steam}/></g>
  <Paths drawing={people.teapot + people.face(mood)}/>
  <g class="lid" key={rattles}><Paths drawing={people.lid}/></g>
}
