// The story, room by room. It's worked out as the page is built, so a wrong answer stops the build.
import ./card { Card }
import ./lost_property
import ./room { Kind, Order, Room, StoryPlace }
import ./staff/link
import ./things { Thing }

pub const rooms: List<Room> = [study(), kitchen(), nature_room(), dormitory(), hall(), tower()]

pub fn room_at(address: Str) -> Room? {
  match try Kind.at(address) {
    :story(place) => rooms.first_where(room => room.kind == :story(place))
    :box(number) => lost_property.box(number)
    :set(_) => link.room_at(address)
  }
}

fn order(answer: Str, plea: Str, thanks: Str) -> Order {
  Order { answer: Card.read(answer) else panic("this answer's sum is wrong"), plea, thanks }
}

fn stocked(place: StoryPlace, orders: [Order], decoys: [Thing] = []) -> Room {
  Room.stocked(:story(place), orders, decoys) else panic("two of this room's answers share a thing")
}

fn study() -> Room {
  orders = [
    order(
      "boat-bat+pen=open",
      "I gave a witch's niece detention, and now I am a teapot. Somebody get that door.",
      "Ah, Matron. No, don't fuss. Must you tidy away everything that I rattle at?",
    ),
    order(
      "apple+horn-apron=help",
      "I have not said this word in thirty-one years of teaching.",
      "The staff came running. They have brought their own cups.",
    ),
    order(
      "cane+ladder-candle=read",
      "The girl has left a note under my saucer. What does it say?",
      "“You'll stay that way until you find your manners.” Nonsense! To the kitchen.",
    ),
  ]
  stocked(:study, orders, decoys: [:book])
}

fn kitchen() -> Room {
  orders = [
    order(
      "brush+cat-hat=scrub",
      "I will not be seen about the school with a stained spout.",
      "Gleaming. Cook need not have gone behind the handle.",
    ),
    order(
      "ham+plate-lamp=heat",
      "It is perishing in here, and I am wearing nothing but glaze.",
      "Better. Is this what the juniors mean by letting off steam?",
    ),
    order(
      "pin+star-pan=stir",
      "My thoughts have all settled at the bottom.",
      "Most stirring. I must work that into Speech Day.",
    ),
    order(
      "broom+cup-comb=pour",
      "Perhaps the spell will come out with the tea.",
      "Still a teapot, and Cook says that I'm rather weak. Let us try Science.",
    ),
  ]
  stocked(:kitchen, orders, decoys: [:mop])
}

fn nature_room() -> Room {
  orders = [
    order(
      "moth+planet-mop-net=halt",
      "That boy means to keep his tadpoles in me.",
      "Just in time. Well, very nearly. Something is wriggling.",
    ),
    order(
      "crab+oven+rose-acorn=observe",
      "Class, what does a scientist do first? Use your eyes.",
      "They find that I am short, and also stout.",
    ),
    order(
      "nest+skate-snake=test",
      "We have a theory. Now fetch the litmus paper.",
      "The results are in. I am Earl Grey.",
    ),
    order(
      "nail+tree-tie=learn",
      "You might at least do what you came to school for.",
      "They have learned a song about it. With actions. Bed, all of you!",
    ),
  ]
  stocked(:nature_room, orders, decoys: [:snail])
}

fn dormitory() -> Room {
  orders = [
    order(
      "ball+pen-bell=nap",
      "It has been a long day for crockery. Forty winks, I think.",
      "Matron tucked me into a knitted cosy. We shall never speak of it.",
    ),
    order(
      "pie+star-tap=rise",
      "Six o'clock! I am already shining. They can do the other half.",
      "Twelve children out of bed, and one of them is trying not to laugh.",
    ),
    order(
      "cone+scarf+skate-cake-rat=confess",
      "Somebody here knows who did this. I can stew all day.",
      "Winifred Pike owns up, and cheerfully. She says it's all in the note.",
    ),
    order(
      "map+torch-pot=march",
      "Very well. To assembly, the lot of you. Left, right, left, right.",
      "Not so briskly, whoever has the tray! I am slopping.",
    ),
  ]
  stocked(:dormitory, orders, decoys: [:coat])
}

fn hall() -> Room {
  orders = [
    order(
      "rat+ship-harp=sit",
      "Four hundred children on their feet, and I am eight inches tall.",
      "Thank you. The fourth form will stop putting one hand on its hip.",
    ),
    order(
      "candle+ring+sword-crown-ladder=sing",
      "Hymn number forty-two. Perhaps a high note will crack the spell.",
      "That was “Tea for Two”. I find that I whistled along.",
    ),
    order(
      "apple+car-pear=clap",
      "It was really rather good. Those of you with hands know what to do.",
      "How they beam! I wonder why I never tried praising them before.",
    ),
    order(
      "cone+heart-hat=encore",
      "Dash it, Latin can wait. Let's have it again.",
      "That is condensation on my spectacles. Take me up to Miss Pike.",
    ),
  ]
  stocked(:hall, orders, decoys: [:cap])
}

fn tower() -> Room {
  orders = [
    order(
      "acorn+key+star-ant-cake=sorry",
      "It seems that she never threw that bun. There is a word for such times.",
      "The hardest word of all. My handle has begun to feel like an elbow.",
    ),
    order(
      "rope+saw+sled-sword=please",
      "Winifred says that there is a magic word, and it isn't abracadabra.",
      "Was that all? I have been teaching it for years.",
    ),
    order(
      "ham+nail+sun-snail=human",
      "She asks what I would like to be. I should like to be a little more…",
      "She is rolling up her sleeves. I do hope that she can spell.",
    ),
  ]
  stocked(:tower, orders, decoys: [:rat, :bone])
}
