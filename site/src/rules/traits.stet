// The four traits of the model. One gene sets each, and it has two looks.
import json { Json }

pub table Trait | label: Str  | letter: Str | looks: (Look, Look)  | usual_hidden: Look {
  height        | "Height"    | "H"         | (:short, :tall)      | :short
  flowering     | "Flowering" | "F"         | (:early, :late)      | :early
  bristles      | "Bristles"  | "B"         | (:bristled, :smooth) | :smooth
  grain         | "Grain"     | "G"         | (:golden, :gray)     | :gray
}

pub type Look = short | tall | early | late | bristled | smooth | golden | gray
pub Look is Json

pub fn Trait.both_looks(self) -> List<Look> { [@looks.0, @looks.1] }

pub table Look.trait(self) -> Trait {
  :short or :tall      => :height
  :early or :late      => :flowering
  :bristled or :smooth => :bristles
  :golden or :gray     => :grain
}

pub fn Look.other(self) -> Look {
  claim result != self and result.trait() == @trait()

  (first, second) = @trait().looks
  if self == first { second } else { first }
}

// At most one look for each trait, in the order of the traits.
pub data Looks { all: List<Look> = [] }
  where all.size <= 4,
    all.is_sorted_by(it => Int(it)),
    all.all(look => all.count(it => it.trait() == look.trait()) == 1)

pub Looks is Json

pub fn Looks.new(looks: [Look]) -> Looks { Looks { all: looks.sorted_by(it => Int(it)) } }

pub fn Looks.of(self, trait: Trait) -> Look? { @all.first_where(look => look.trait() == trait) }

pub fn Looks.has(self, look: Look) -> Bool { @all.has(look) }

pub fn Looks.includes(self, other: Looks) -> Bool { other.all.all(look => @has(look)) }

pub fn Looks.set(edit self, trait: Trait, look: Look?) {
  self = Looks(Trait.all.filter_map(each => if each == trait { look } else { @of(each) }))
}

// Leaves out the traits that `genes` has no look for.
pub fn Looks.within(self, genes: Looks) -> Looks {
  Looks(@all.filter(look => genes.of(look.trait()) is not none))
}

// Such as "short, early and bristled".
pub fn Looks.text(self) -> Text { listed(@all.map(look => Text(look.name))) }

// What a seedling needs in order to count. One that breeds true has two copies of each look's gene.
pub data Aim { looks: Looks, must_breed_true: Bool = false }

pub fn listed(words: [Text], joiner: Str = "and") -> Text {
  last = words.last() else return ""
  if words.size == 1 { last } else { "{words[..words.size - 1].join(", ")} {joiner} {last}" }
}

pub proof fn a_trait_has_one_look(looks: Looks, look: Look) {
  claim looks.has(look) == (looks.of(look.trait()) == look)
  claim looks.has(look.other()) == (looks.of(look.trait()) is some(found) and found != look)
}

test "setting a look replaces the other look of its trait, and keeps the order" {
  var looks = Looks([:bristled, :tall])
  looks.set(:flowering, :early)
  looks.set(:height, :short)
  expect looks.text() == "short, early and bristled"
  looks.set(:flowering, none)
  expect looks.text() == "short and bristled"
}

test "a trait can't have both of its looks" {
  expect json.try_decode<Looks>(`{"all":["short","early"]}`) == Looks([:short, :early])
  expect json.try_decode<Looks>(`{"all":["short","tall"]}`) is none
}
