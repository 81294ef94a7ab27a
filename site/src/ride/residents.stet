// The people who live in the village, whom a seed chooses.
import ../dice { Dice }
import ../rules/seating { friend_count, rider_count }
import ./hand { Hand }

pub type Hat = perm | flat_cap | sun_hat | bald | bun | helmet

// `paintwork`, `cardigan`, `hair` and `skin` are colours.
pub data Resident {
  name: Text,
  story: Text,
  hand: Hand,
  hat: Hat,
  paintwork: u32,
  cardigan: u32,
  hair: u32,
  skin: u32,
}

const given_names = """
  Agnes Albert Amara Arthur Bernard Beryl Blodwen Cecil Chandra Clive Consuelo Cyril Daphne Desmond
  Doris Edna Enid Ernest Fatima Fergus Gladys Gordon Hamish Hilda Horace Hyacinth Ida Ivor Jean
  Kenji Lionel Mabel Marjorie Maud Mei Mervyn Miriam Morris Nesta Norman Olive Pearl Percy Ranjit
  Reg Rosa Sidney Stanley Thelma Vera Walter Wanda Wilf Winnie Winston Yusuf
  """

const surnames = """
  Abernathy Adeyemi Applegarth Banerjee Bellweather Birtwistle Butterworth Chen Clutterbuck Crumb
  Dimmock Entwistle Fairweather Figgis Goldberg Goodbody Haddad Higginbottom Kowalski Lightfoot
  Lovejoy MacTavish Merriweather Moretti Nakamura Nettle Okafor Oddie Pennywhistle Pickles
  Postlethwaite Quill Ramsbottom Reyes Singh Sprout Thistlewood Trubshaw Wimbush Winterbottom
  """

const pasts: List<Text> = [
  "Drove the number 9 bus for thirty years.",
  "Taught half the town long division.",
  "Kept a lighthouse, and still wakes at dusk.",
  "Delivered four thousand babies.",
  "Once sold a hat to a duchess.",
  "Played second trombone on a cruise ship.",
  "Was something in codes, and can't say what.",
  "Holds the county record for marrows.",
  "Swam the Channel, most of the way.",
  "Was sawn in half nightly, and twice on Saturdays.",
  "Judged jam without fear or favour.",
  "Mended the town hall clock, eventually.",
  "Ran away with the circus, as its accountant.",
  "Was a driving examiner, and passed nobody.",
  "Raised six children and a goose.",
  "Read the shipping forecast to a grateful nation.",
]

const quirks: List<Text> = [
  "Has a mint for you somewhere.",
  "Brings own mustard.",
  "Is wearing the good cardigan.",
  "Has been indicating left since Tuesday.",
  "Always saves the crust for the ducks.",
  "Is sweet on someone at table twelve.",
  "Denies all knowledge of the geraniums.",
  "Has photographs of the grandchildren, if you've an hour.",
  "Cheats at dominoes, and everybody lets it go.",
  "Only came for the pudding.",
  "Has never had time for art.",
  "Still asks for two spoons.",
  "Is knitting you something.",
]

const cardigans: [u32] = [0xb9a2d8, 0xe9b7c4, 0x9cc5a1, 0xe3cf9a, 0x8fb4dc, 0xb5654a, 0x56688f]
const hairs: [u32] = [0xf7f5f0, 0xd9d9dc, 0xcfc6ec, 0xb9d3ee, 0xefe6d2]
const skins: [u32] = [0xf2c9ac, 0xe5b08c, 0xc48c62, 0x8c5a3a]

// Each hand has its own paintwork, so that it can be picked out of the crowd.
table paintworks(hand: Hand) -> [u32; 2] {
  :friend   => [0xf07fb0, 0xdc8fd8]
  :demon    => [0xe8262a, 0xf4471f]
  :cruiser  => [0x2fb5b0, 0x56c4d6]
  :surveyor => [0x3b6fe0, 0x5a8cf0]
  :dabber   => [0xf6c431, 0xf7a62b]
  :dancer   => [0x9258e0, 0x7a4fd0]
  :parker   => [0x4fc24a, 0x83d13f]
  :slowest  => [0xf4ead0, 0xf4ead0]
}

// Friends come first, which is where `seating.friend_of` expects them.
pub fn invent(edit dice: Dice) -> List<Resident> {
  claim every id, resident in result { (resident.hand == :friend) == (id < friend_count) }

  var residents = List<Resident>()
  for k, hand in Hand.all {
    invariant if k == 0 { residents.is_empty() } else { residents.size >= friend_count }

    for n in 0..hand.count {
      invariant if k == 0 { residents.size == n } else { residents.size >= friend_count }

      name = unused_name(edit dice, residents)
      residents.push(Resident {
        name,
        story: "{dice.pick(pasts)} {dice.pick(quirks)}",
        hand,
        hat: if hand == :demon {
          :helmet
        } else {
          dice.pick(Hat.all.filter(hat => hat != :helmet))
        },
        paintwork: dice.pick(paintworks(hand)),
        cardigan: dice.pick(cardigans),
        hair: dice.pick(hairs),
        skin: dice.pick(skins),
      })
    }
  }

  residents
}

fn unused_name(edit dice: Dice, residents: [Resident]) -> Text {
  loop {
    name = "{dice.pick(given_names.words().list())} {dice.pick(surnames.words().list())}"
    if residents.all(resident => resident.name != name) { return name }
  }
}

test "a seed always gives the same 240 people, each with a name of their own" {
  var first = Dice(5), again = Dice(5), other = Dice(6)
  residents = invent(edit first)
  expect residents.size == rider_count and Set.of(residents.map(one => one.name)).size == 240
  expect residents == invent(edit again) and residents != invent(edit other)
}

test "the chatterboxes are just those who are seated with a friend" {
  var dice = Dice(0)
  for id, resident in invent(edit dice) {
    expect (resident.hand == :friend) == (seating.friend_of(id) is not none)
  }
}
