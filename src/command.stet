// The lines that a client can send.
import ./chart { Focus, Layer, Scale }
import ./grain { Angle }
import ./grid { Coordinate, Spot }
import ./roster { Name }

pub type Command =
  | join(Name)
  | resume(name: Text, key: Text)
  | drop(Spot, Angle)
  | help
  | show(Query)
  | watch(Query)
  | quit

// A question that changes nothing, and that anyone may ask.
pub type Query =
  | map(Layer, Focus?)
  | probe(Spot)
  | grains
  | pools
  | scores
  | results
  | wins
  | scout(Name)
  | status

table Verb | arguments: Str          | purpose: Str {
  join     | "NAME"                  | "take a new name: a-z, then up to 15 of a-z 0-9 _"
  resume   | "NAME KEY"              | "come back, with the key that join gave you"
  drop     | "X Y ANGLE"             | "drop a seed, at 0-359 counterclockwise from east"
  map      | "[LAYER] [X Y [SCALE]]" | "draw the owners, grains or heat, whole or close up"
  probe    | "X Y"                   | "describe one square"
  grains   | ""                      | "list the largest grains"
  pools    | ""                      | "list the largest trapped pools"
  scores   | ""                      | "list the leaders: a point a tick for each square"
  results  | ""                      | "list the latest rounds, and who won them"
  wins     | ""                      | "list the players who have won the most rounds"
  scout    | "NAME"                  | "show a player's score, seeds, wins and last drop"
  status   | ""                      | "show the burner, your seeds and your score"
  watch    | "map|probe|scores|..."  | "repeat that, until you send another line"
  help     | ""                      | "show this"
  quit     | ""                      | "leave"
}

fn Verb.usage(self) -> Text { "{@name} {@arguments}".trim() }

pub fn help_lines() -> List<Text> {
  Verb.all.map(verb => "{verb.usage().pad_end(27)}{verb.purpose}")
}

pub data BadCommand { hint: Text }

pub fn parse(line: Str) -> Command {
  lowered = line.lower_ascii()
  words = lowered.words().list()
  verb = Verb.from_name(words.first() else "")
    else fail BadCommand { hint: "unknown command; try help" }
  parse_words(words) else fail BadCommand { hint: "usage: {verb.usage()}" }
}

fn parse_words(words: [Str]) -> Command? {
  match words {
    ["join", name] => :join(try Name.of(name))
    ["resume", name, key] => :resume(name, key)
    ["drop", x, y, angle] => :drop(try parse_spot(x, y), try Angle.of(try angle.to_int()))
    ["watch", ..] => :watch(try parse_query(words[1..]))
    ["help"] => :help
    ["quit"] => :quit
    else => :show(try parse_query(words))
  }
}

fn parse_query(words: [Str]) -> Query? {
  match words {
    ["map", word, ..] if Layer.from_name(word) is some(layer) => parse_map(layer, words[2..])
    ["map", ..] => parse_map(:owners, words[1..])
    ["probe", x, y] => :probe(try parse_spot(x, y))
    ["grains"] => :grains
    ["pools"] => :pools
    ["scores"] => :scores
    ["results"] => :results
    ["wins"] => :wins
    ["scout", name] => :scout(try Name.of(name))
    ["status"] => :status
    else => none
  }
}

fn parse_map(layer: Layer, words: [Str]) -> Query? {
  match words {
    [] => :map(layer, none)
    [x, y] => :map(layer, Focus { center: try parse_spot(x, y), scale: 1 })
    [x, y, scale] =>
      :map(layer, Focus { center: try parse_spot(x, y), scale: try Scale.of(try scale.to_int()) })
    else => none
  }
}

fn parse_spot(x: Str, y: Str) -> Spot? {
  Spot { x: try Coordinate.of(try x.to_int()), y: try Coordinate.of(try y.to_int()) }
}
