// Every object that may be found about the school. A thing's name is the word that it stands for.
pub type Thing =
  | acorn
  | ant
  | apple
  | apron
  | ball
  | bat
  | bell
  | boat
  | bone
  | book
  | broom
  | brush
  | cake
  | candle
  | cane
  | cap
  | car
  | cat
  | coat
  | comb
  | cone
  | crab
  | crown
  | cup
  | ham
  | harp
  | hat
  | heart
  | horn
  | key
  | ladder
  | lamp
  | map
  | mop
  | moth
  | nail
  | nest
  | net
  | oven
  | pan
  | pear
  | pen
  | pie
  | pin
  | planet
  | plate
  | pot
  | rat
  | ring
  | rope
  | rose
  | saw
  | scarf
  | ship
  | skate
  | sled
  | snail
  | snake
  | star
  | sun
  | sword
  | tap
  | tie
  | torch
  | tree
  // The rest are for set rooms alone.
  | bag
  | bed
  | bird
  | bus
  | chair
  | cloud
  | door
  | drum
  | fan
  | fire
  | flag
  | fox
  | house
  | jar
  | jug
  | leaf
  | lemon
  | log
  | nut
  | owl
  | pig
  | pony
  | quill
  | rug
  | tray
  | van
  | wheel
  | zip

// What the story and the boxes are stocked from. Changing these would restock the boxes.
pub const school_things: List<Thing> = Thing.all[..Int(Thing.bag)]
