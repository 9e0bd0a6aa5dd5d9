// Names for growers and their varieties. No name is given twice, however long the contest runs.
import random
import ./habits { Method, Rising, Route }

const given_names = """
  Mabel Hortense Agnes Winifred Beulah Prudence Myrtle Eudora Gladys Philippa Ottoline Dorcas Enid
  Lavinia Millicent Norma Opal Petunia Queenie Rosalind Sybil Thelma Ursula Verna Wilhelmina Zelda
  Augusta Blanche Clementine Delphine Effie Florence Gertrude Hazel Ida Josephine Kitty Lettice Maud
  Nettie Olive Pearl Ruby Selma Tabitha Una Violet Wanda Yvonne Adelaide Bertha Cora Dinah Edna Fern
  Greta Hester Imelda Jemima Lulu Muriel
  """

const surnames = """
  Pulsifer Bellwether Driftwood Quiver Fringe Wobbleton Sunderland Aspic Frill Goldsworthy Bobbin
  Tremble Marmalade Undertow Brackish Lappet Parasol Ripple Limpet Bloom Dimple Gossamer Halo Lull
  Mangrove Noonan Osmose Plankton Quince Ruffle Saline Thimble Umber Velum Wafture Yolk Amber Custard
  Doily Eddy Flummery Glimmer Honeydew Junket Lagoon Medlar Neap
  """

table first_words(rising: Rising) -> Str {
  :early  => "Early Dawn Daybreak Cockcrow Morning Dewy Prompt Sunrise"
  :steady => "Golden Noonday Reliable Mammoth Imperial Honest Punctual Giant"
  :late   => "Late Twilight Sluggard's Evening Drowsy Teatime Leisurely Vesper"
}

table second_words(route: Route) -> Str {
  :sunward  => "Pilgrim Rambler Voyager Chaser Runner Courier Express"
  :backward => "Contrary Maverick Defiance Heretic Rebel Paradox Surprise"
  :eastern  => "Glory Herald Wonder Marvel Triumph Splendor Promise"
  :western  => "Ember Monarch Bounty Prodigy Treasure Jubilee Delight"
  :middle   => "Sovereign Anchor Dumpling Perfection Colossus Stalwart Globe"
}

fn words_of(text: Str) -> List<Text> { text.words().map(word => copy word) }

pub type Registry {
  rng: random.Rng,
  given: List<Text>,
  hatched: Int = 0,
  uses: Map<Text, Int> = Map(),
}

pub fn Registry.new(take rng: random.Rng) -> Registry {
  var given = words_of(given_names)
  rng.shuffle(edit given)
  Registry { rng, given }
}

fn Registry.draw(edit self, words: Str) -> Text {
  @rng.choice(words_of(words)) else panic("every list has words")
}

// Numbers a name that has been used before.
fn Registry.enter(edit self, name: Str) -> Text {
  edit count = @uses.get_or_insert(name, 0)
  count += 1
  if count == 1 { name } else { "{name} No. {count}" }
}

// Given names go round in turn, so that two neighbors seldom share one.
pub fn Registry.name_grower(edit self) -> Text {
  name = "{@given[@hatched % @given.size]} {@draw(surnames)}"
  @hatched += 1
  @enter(name)
}

// The name hints at the method: its first word at the rising, and its second at the route.
pub fn Registry.name_variety(edit self, method: Method) -> Text {
  var name = ""
  for _ in 0..8 {
    name = "{@draw(first_words(method.rising))} {@draw(second_words(method.route))}"
    if not @uses.has(name) { break }
  }

  @enter(name)
}

// What a grower is called once she has been introduced.
pub fn familiar(name: Str) -> Str { name.cut(' ').0 }

test "names stay distinct after the words run out" {
  var registry = Registry(random.new(1)), seen = Set<Text>()
  for _ in 0..400 {
    seen.add(registry.name_grower())
    seen.add(registry.name_variety(habits.tradition))
  }

  expect seen.size == 800
}

expect familiar("Mabel Pulsifer") == "Mabel"
