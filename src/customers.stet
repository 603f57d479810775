// The story. The words are ordered so that a player who sticks with one sign for each sound can
// serve everyone, and wear down all ten letters, without ever having to practice.
// Every sound needs a sign by the fifth customer, whose word is the first that can take more than
// two lessons. Otherwise a player could get stuck there, and plans.stet stops the build.
import ./language { Word }
import ./signs { Sign, Value }

pub data Customer {
  who: Text,
  wants: Word,
  request: Text,
  thanks: Text,
  tip: Text? = none,
  example: List<Value> = [],   // A tablet that goes with the tip.
  new_signs: List<Sign> = [],  // The scribe gains these once the customer is served.
  needs_letters: Bool = false,
}

pub const first_signs: List<Sign> = [:ox, :fish, :woman, :star, :jar]

pub const customers: List<Customer> = [
  Customer {
    who: "the herder",
    wants: :ox,
    request: "A herder is lending his ox to his brother, and he knows his brother. He wants it in clay.",
    tip: "An ox can be drawn. Type:",
    example: [Value { sign: :ox, role: :picture }],
    thanks: "He strides off into the sunrise, and you sketch him as he goes.",
    new_signs: [:man, :sun],
  },
  Customer {
    who: "the ferrywoman",
    wants: :kani,
    request: "The ferrywoman wants her name on her boat. \"Not a picture of a woman. Me.\"",
    tip: "A name can't be drawn, but a fish is \"ka\" and a star is \"ni\". Give Nisaba a lesson for each sign:",
    example: [Value { sign: :fish, role: :whole_sound }, Value { sign: :star, role: :whole_sound }],
    thanks: "\"A fish and a star, and it's me?\" She's so pleased that she rows you up and down until moonrise.",
    new_signs: [:boat, :water, :moon],
  },
  Customer {
    who: "the farmer",
    wants: :mani,
    request: "A farmer has seen the boat. He would like his name on his gate, only bigger.",
    tip: "Borrow two pictures for their sounds again.",
    thanks: "He shows you around the whole farm, which takes some time.",
    new_signs: [:barley, :tree],
  },
  Customer {
    who: "the potter",
    wants: :debt,
    request: "The potter is owed for nine jars. Last time she drew a fish for it, and was paid a fish.",
    tip: "Two words sound like \"ka\". End with a silent sign of the right kind:",
    example: [Value { sign: :fish, role: :whole_sound }, Value { sign: :jar, role: :hint }],
    thanks: "She shakes your hand, and goes to call at a certain house with a glint in her eye.",
    new_signs: [:hand, :house, :eye],
  },
  Customer {
    who: "the hunter",
    wants: :tuni,
    request: "A hunter wants his name on his quiver. People keep thinking that he'll be along tomorrow.",
    tip: "Nisaba takes only two new lessons on a tablet, but a use that she has adopted needs none: just type the sign.",
    thanks: "He grins from ear to ear, and leaves you an arrow.",
    new_signs: [:mouth, :arrow],
  },
  Customer {
    who: "the sweethearts",
    wants: :promise,
    request: "Two sweethearts come after dark. They have said something, and want it to stay said.",
    tip: "No picture is just \"s\". Borrow only the start of one, with barley=s or mouth=s. Choose with care: a sign that's often used this way wears down for good.",
    thanks: "They hardly look at it. The only other witness is an owl.",
    new_signs: [:owl],
  },
  Customer {
    who: "the gambler",
    wants: :luck,
    request: "A gambler wants luck in a form that he can keep in his pocket.",
    tip: "She learns each sign by itself, so it pays to use the same one for \"s\" again.",
    thanks: "He pays with his old charm, a snake's skin. It never worked.",
    new_signs: [:snake],
  },
  Customer {
    who: "the well digger",
    wants: :drought,
    request: "The well digger says that the young won't believe how dry this year was, unless it's written.",
    thanks: "She leaves a reed, from where the river used to be.",
    new_signs: [:reed],
  },
  Customer {
    who: "the salt seller",
    wants: :price,
    request: "The salt seller is tired of haggling. She wants something to point at.",
    tip: "If a word has too much that's new in it, practice a shorter one first. Type words to see them all, or ask to have Nisaba suggest one.",
    thanks: "She haggles over your fee.",
  },
  Customer {
    who: "the two brothers",
    wants: :peace,
    request: "The herder is back with his brother, and a black eye each. It was about the ox. It's over now.",
    thanks: "They argue about who gets to keep the tablet, so you shelve it here.",
  },
  Customer {
    who: "the midwife",
    wants: :balat,
    request: "The midwife brings a boy who is one hour old. No one has ever had a written name so young.",
    thanks: "He tries to eat it.",
  },
  Customer {
    who: "the granary keeper",
    wants: :harvest,
    request: "The rain came, and the granary keeper has more to remember than she has room for.",
    thanks: "She says that she'll sleep tonight, for the first time since the threshing.",
  },
  Customer {
    who: "the elder",
    wants: :boundary,
    request: "A stone between two fields has been walking at night. The elder wants one that says what it is.",
    thanks: "The stone stays where it's put.",
  },
  Customer {
    who: "the sky watcher",
    wants: :winter,
    request: "The sky watcher has counted the days until the cold, and is afraid of losing count.",
    thanks: "The frost comes on the very day. People begin to look at you oddly.",
  },
  Customer {
    who: "the weaver's child",
    wants: :dream,
    request: "The weaver's child had something last night, and it's already fading. Quick.",
    thanks: "\"There were geese in it,\" she says, and remembers the rest.",
  },
  Customer {
    who: "the widower",
    wants: :timba,
    request: "An old man waits until the others have gone. He is the last one who says his wife's name.",
    thanks: "He asks Nisaba to read it again. Then he asks once more.",
  },
  Customer {
    who: "the singer",
    wants: :song,
    request: "The singer wants her song kept. It's not to be confused with her rival, Lisan.",
    thanks: "She is a little let down that the tablet doesn't do the tune.",
  },
  Customer {
    who: "the penniless gambler",
    wants: :sorry,
    request: "The gambler is back, without his cloak. There's a word that he can't say to his sister's face.",
    thanks: "The tablet goes over the hill, and says it for him. No word has traveled alone before.",
  },
  Customer {
    who: "the tin trader",
    wants: :antik,
    request: "A tin trader has heard of clay that talks. He gives a foreign name, to catch you out.",
    thanks: "He looks behind the tablet. Then he hurries to the harbor to tell his captain.",
  },
  Customer {
    who: "the sea captain",
    wants: :skulmibant,
    request: "The captain has every sound there is in her name. \"I sail at dawn, and I can't learn a heap of pictures. Give me marks that a sailor can scratch.\"",
    tip: "If a sound has no letter yet, practice it until a sign wears down.",
    thanks: "She copies the ten marks onto her oar. They will be in every port by spring.",
    needs_letters: true,
  },
  Customer {
    who: "your apprentice",
    wants: :nisaba,
    request: "The yard is empty. Your apprentice has read out everyone's name but one. She pushes a fresh tablet toward you.",
    thanks: "She reads it twice. Then she takes the reed from your hand, and writes it herself.",
    needs_letters: true,
  },
]

spec fn is_gift(givers: [Customer], sign: Sign) -> Bool {
  opaque
  any customer in givers { customer.new_signs.has(sign) }
}

fn gifts_from(givers: [Customer]) -> List<Sign> {
  claim every sign: Sign { result.has(sign) == is_gift(givers, sign) }

  Sign.all.filter(sign => givers.any(customer => customer.new_signs.has(sign)))
}

// The scribe started with this sign, or gained it from one of the first `served` customers.
pub spec fn is_drawn(served: Size, sign: Sign) -> Bool {
  opaque
  first_signs.has(sign) or is_gift(customers.first_items(served), sign)
}

pub fn signs_after(served: Size) -> List<Sign> {
  claim every sign: Sign { result.has(sign) == is_drawn(served, sign) }

  gained = gifts_from(customers.first_items(served))
  Sign.all.filter(sign => first_signs.has(sign) or gained.has(sign))
}
