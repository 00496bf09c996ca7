// Who's who in the village.
import colors
import ./making/recipes { ParcelNumber }

// Each snail has an emblem as well as a color, so nobody has to tell them apart by color alone. An
// emblem is an SVG path that fits within 10 of the origin, and `ink` shows up against `fill`.
// Markup takes a color only as a Literal, so the table has them as the page shows them.
pub table Character | title: Str | fill: Literal      | ink: Literal | motif: Str  | emblem: Literal {
  poppy             | "Poppy"    | "rgb(221 54 64)"   | "#fffaf0"    | "heart"     | "M0 9C-15-1-7-13 0-5C7-13 15-1 0 9Z"
  bertie            | "Bertie"   | "rgb(36 104 221)"  | "#fffaf0"    | "star"      | "M0-10L3-3.5L10-2.5L5 2.5L6 9.5L0 6L-6 9.5L-5 2.5L-10-2.5L-3-3.5Z"
  basil             | "Basil"    | "rgb(29 154 78)"   | "#fffaf0"    | "leaf"      | "M-8 8C-11-4-3-9 9-9C9 3 4 11-8 8Z"
  viola             | "Viola"    | "rgb(140 70 214)"  | "#fffaf0"    | "moon"      | "M2-9A9 9 0 1 0 9 3A7 7 0 0 1 2-9Z"
  custard           | "Custard"  | "rgb(255 214 46)"  | "#4a3410"    | "crown"     | "M-8 7L-10-6L-4-1L0-9L4-1L10-6L8 7Z"
  winkle            | "Winkle"   | "rgb(44 198 220)"  | "#0c3c48"    | "fish"      | "M-10 0Q-3-11 5-2L10-6V6L5 2Q-3 11-10 0Z"
  mabel             | "Mabel"    | "rgb(250 127 192)" | "#5a1238"    | "diamond"   | "M0-10L8 0L0 10L-8 0Z"
  soot              | "Soot"     | "rgb(69 66 90)"    | "#fffaf0"    | "lightning" | "M3-10L-8 2H-1L-3 10L8-3H1Z"
}

pub fn character(snail: Int) -> Character { Character.all[snail] }

// This is `fill` as a number, which the canvas can light and shade.
pub fn Character.color(self) -> Int { parsed_fills[Int(self)] }

const parsed_fills: List<Int> = Character.all.map(who => {
  Int((colors.parse(who.fill) else panic("a fill is a CSS color")).rgba >> 8)
})

expect Character.poppy.color() == 0xdd3640

pub table Villager | title: Str       | street: Str       | gift: Str {
  thimble          | "Mrs. Thimble"   | "2 Bobbin Row"    | "🧶"
  crumb            | "Mr. Crumb"      | "The Bakery"      | "🍯"
  wren             | "Miss Wren"      | "The Schoolhouse" | "📚"
  barnacle         | "Capt. Barnacle" | "Duckpond Quay"   | "⛵"
  nettle           | "Granny Nettle"  | "Hedge End"       | "🛹"
  tonic            | "Dr. Tonic"      | "9 Linctus Lane"  | "🔬"
  twins            | "The Pip Twins"  | "Orchard Cottage" | "🥁"
  furrow           | "Farmer Furrow"  | "Muddy Acre"      | "🥬"
  clapper          | "Rev. Clapper"   | "Belfry Close"    | "🔔"
  comet            | "Prof. Comet"    | "Top of the Hill" | "🔭"
  marrow           | "Lady Marrow"    | "Marrow Hall"     | "👒"
  frank            | "Postie Frank"   | "The Post Office" | "🎂"
}

pub table thanks(villager: Villager) -> Str {
  :thimble  => "My wool! And somebody has been doing embroidery on the paper."
  :crumb    => "Honey for the buns. Oddly, it's the outside that's sticky."
  :wren     => "The new geometry books. Whoever drew these lines may skip chapter one."
  :barnacle => "A fine little ship, and finer navigating on the wrapper."
  :nettle   => "My skateboard! Now we'll see who's the slowest in this village."
  :tonic    => "A microscope, with the first specimens already on the paper."
  :twins    => "A DRUM! Dad says it needn't have come so soon."
  :furrow   => "My prize lettuces. If those snails had only known what was inside!"
  :clapper  => "The new bell. They do move in mysterious ways, don't they?"
  :comet    => "A telescope, and a neat proof that a straight line can go round a corner."
  :marrow   => "One's hat. One has decided that the ribbons are deliberate."
  :frank    => "A cake, for me? So that's why they call it snail mail."
}

// Each round calls on every villager once.
pub fn addressee(number: ParcelNumber) -> Villager {
  Villager.all[(number - 1) % Villager.all.size]
}
