// Reads one line of the player's input.
import ./parts { Kind }
import ./yard { Place, Slot, Stack }

pub type Command =
  | look
  | help
  | bid(lot: Int, amount: Size, Stack?)
  | move(from: Stack, to: Stack)
  | pull(Kind, Place)
  | bolt(Kind, Place?, onto: Slot)
  | crush(Place)
  | sell(call: Int, Place?)
  | callbacks
  | ring(call: Int)
  | try_on_caller(call: Int, Place)
  | try_on_hull(Kind, Place, host: Stack)
  | try_on_assembly(Kind, Place, host: Slot)
  | manual(model: Text)
  | town(model: Text?)
  | notes(topic: Text?)
  | books
  | next
  | quit

pub table Verb | usage: Str                                | example: Str {
  bid          | "bid LOT DOLLARS [STACK]"                 | "bid 2 250 A"
  sell         | "sell CALL [PLACE]"                       | "sell 7 A"
  ring         | "ring [CALL]"                             | "ring 7"
  trial        | "try CALL PLACE, or try PART PLACE STACK" | "try 7 A"
  pull         | "pull PART PLACE"                         | "pull engine A"
  bolt         | "bolt PART [PLACE] SLOT"                  | "bolt starter A S1"
  move         | "move STACK STACK"                        | "move A B"
  crush        | "crush PLACE"                             | "crush A"
  manual       | "manual MODEL"                            | "manual wren"
  town         | "town [MODEL]"                            | "town"
  notes        | "notes [MODEL or PART]"                   | "notes gearbox"
  books        | "books"                                   | "books"
  look         | "look"                                    | "look"
  next         | "next"                                    | "next"
  help         | "help"                                    | "help"
  quit         | "quit"                                    | "quit"
}

pub type Mistake = unknown_verb | misused(Verb)

pub Mistake is Shown {
  fn text(self) -> Text {
    match self {
      :unknown_verb => "That isn't a command. Type help for the list."
      :misused(verb) => "Write it as: {verb.usage}. For example: {verb.example}"
    }
  }
}

// Returns none for a blank line.
pub fn parse(line: Str) -> Command? {
  lowered = line.lower_ascii()
  words = lowered.words().list()
  verb = parse_verb(try words.first()) else fail Mistake.unknown_verb
  parse_arguments(verb, words[1..]) else fail Mistake.misused(verb)
}

// Nothing that ends the game or destroys a part has a short form.
fn parse_verb(word: Str) -> Verb? {
  match word {
    "try" => :trial
    "l" | "yard" | "shelf" | "calls" | "auction" => :look
    "n" => :next
    "?" => :help
    "notebook" => :notes
    else => Verb.from_name(word)
  }
}

fn parse_arguments(verb: Verb, words: [Str]) -> Command? {
  match (verb, words) {
    (:bid, [lot, amount]) => :bid(try lot.to_int(), try parse_dollars(amount), none)
    (:bid, [lot, amount, stack]) =>
      :bid(try lot.to_int(), try parse_dollars(amount), try Stack.from_name(stack))
    (:sell, [call]) => :sell(try call.to_int(), none)
    (:sell, [call, place]) => :sell(try call.to_int(), try parse_place(place))
    (:ring, []) => :callbacks
    (:ring, [call]) => :ring(try call.to_int())
    (:trial, [call, place]) => :try_on_caller(try call.to_int(), try parse_place(place))
    (:trial, [kind, place, host]) => match try parse_place(host) {
      :top(stack) => :try_on_hull(try parse_kind(kind), try parse_place(place), stack)
      :shelf(slot) => :try_on_assembly(try parse_kind(kind), try parse_place(place), slot)
      :level(_, _) => none
    }
    (:pull, [kind, place]) => :pull(try parse_kind(kind), try parse_place(place))
    (:bolt, [kind, slot]) => :bolt(try parse_kind(kind), none, try parse_slot(slot))
    (:bolt, [kind, place, slot]) =>
      :bolt(try parse_kind(kind), try parse_place(place), try parse_slot(slot))
    (:move, [from, to]) => :move(try Stack.from_name(from), try Stack.from_name(to))
    (:crush, [place]) => :crush(try parse_place(place))
    (:manual, [_, ..]) => :manual(words.join(" "))
    (:town, _) => :town(if words.is_empty() { none } else { words.join(" ") })
    (:notes, _) => :notes(if words.is_empty() { none } else { words.join(" ") })
    (:books, []) => :books
    (:look, []) => :look
    (:next, []) => :next
    (:help, _) => :help
    (:quit, []) => :quit
    else => none
  }
}

// Commas may only mark the thousands, since a bid that's misread can't be undone.
fn parse_dollars(word: Str) -> Size? {
  groups = word.trim_prefix("$").split(',').list()
  if groups.size > 1 {
    if not 1 <= groups[0].size <= 3 or groups[1..].any(group => group.size != 3) { return none }
  }

  Size.of(try groups.join("").parse_digits(10))
}

// No two kinds begin with the same letter, so any beginning of a name will do.
pub fn parse_kind(word: Str) -> Kind? {
  for kind in Kind.all {
    if kind.name.starts_with(word) { return kind }
  }

  none
}

fn parse_slot(word: Str) -> Slot? {
  digits = try word.strip_prefix("s")
  Slot.of(try digits.parse_digits(10))
}

fn parse_place(word: Str) -> Place? {
  if parse_slot(word) is some(slot) { return :shelf(slot) }

  for stack in Stack.all {
    digits = word.strip_prefix(stack.name) else continue
    return if digits.is_empty() {
      :top(stack)
    } else {
      :level(stack, try Size.of(try digits.parse_digits(10)))
    }
  }

  none
}
