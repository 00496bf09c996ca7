// Who's who in the village.
import ./making/recipes { ParcelNumber }

// Each snail has an emblem as well as a color, so nobody has to tell them apart by color alone. An
// emblem is an SVG path that fits within 10 of the origin, and `ink` shows up against `color`.
pub table Character | title: Str | color: Int | ink: Literal | motif: Str  | emblem: Literal {
  poppy             | "Poppy"    | 0xdd3640   | "#fffaf0"    | "heart"     | "M0 9C-15-1-7-13 0-5C7-13 15-1 0 9Z"
  bertie            | "Bertie"   | 0x2468dd   | "#fffaf0"    | "star"      | "M0-10L3-3.5L10-2.5L5 2.5L6 9.5L0 6L-6 9.5L-5 2.5L-10-2.5L-3-3.5Z"
  basil             | "Basil"    | 0x1d9a4e   | "#fffaf0"    | "leaf"      | "M-8 8C-11-4-3-9 9-9C9 3 4 11-8 8Z"
  viola             | "Viola"    | 0x8c46d6   | "#fffaf0"    | "moon"      | "M2-9A9 9 0 1 0 9 3A7 7 0 0 1 2-9Z"
  custard           | "Custard"  | 0xffd62e   | "#4a3410"    | "crown"     | "M-8 7L-10-6L-4-1L0-9L4-1L10-6L8 7Z"
  winkle            | "Winkle"   | 0x2cc6dc   | "#0c3c48"    | "fish"      | "M-10 0Q-3-11 5-2L10-6V6L5 2Q-3 11-10 0Z"
  mabel             | "Mabel"    | 0xfa7fc0   | "#5a1238"    | "diamond"   | "M0-10L8 0L0 10L-8 0Z"
  soot              | "Soot"     | 0x45425a   | "#fffaf0"    | "lightning" | "M3-10L-8 2H-1L-3 10L8-3H1Z"
}

pub fn character(snail: Int) -> Character { Character.all[snail] }

pub table Villager | title: Str       | street: Str       | gift: Str {
  thimble          | "Mrs. Thimble"   | "2 Bobbin Row"    | "🧶"
  crumb            | "Mr. Crumb"      | "The Bakery"      | "🍯"
  wren             | "Miss Wren"      | "The Schoolhouse" | "📚"
  barnacle         | "Capt. Barnacle" | "Duckpond Quay"   | "⛵"
  nettle           | "Granny Nettle"  | "Hedge End"       | "🛹"
  tonic            | "Dr. Tonic"      | "9 Linctus Lane"  | "🔬"
  twins            | "The Pip Twins"  | "Orchard Cottage" | "🥁"
  furrow           | "Farmer Furrow"  | "Muddy Acre"      | "🥬"
  clapper          | "Rev. Clapper"   | "Belfry Close"    | "🔔"
  comet            | "Prof. Comet"    | "Top of the Hill" | "🔭"
  marrow           | "Lady Marrow"    | "Marrow Hall"     | "👒"
  frank            | "Postie Frank"   | "The Post Office" | "🎂"
}

pub table thanks(villager: Villager) -> Str {
  :thimble  => "My wool! And somebody has been doing embroidery on the paper."
  :crumb    => "Honey for the buns. Oddly, it's the outside that's sticky."
  :wren     => "The new geometry books. Whoever drew these lines may skip chapter one."
  :barnacle => "A fine little ship, and finer navigating on the wrapper."
  :nettle   => "My skateboard! Now we'll see who's the slowest in this village."
  :tonic    => "A microscope, with the first specimens already on the paper."
  :twins    => "A DRUM! Dad says it needn't have come so soon."
  :furrow   => "My prize lettuces. If those snails had only known what was inside!"
  :clapper  => "The new bell. They do move in mysterious ways, don't they?"
  :comet    => "A telescope, and a neat proof that a straight line can go round a corner."
  :marrow   => "One's hat. One has decided that the ribbons are deliberate."
  :frank    => "A cake, for me? So that's why they call it snail mail."
}

// Each round calls on every villager once.
pub fn addressee(number: ParcelNumber) -> Villager {
  Villager.all[(number - 1) % Villager.all.size]
}
